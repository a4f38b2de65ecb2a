"""The Python side of python.stet. It flattens ast's tree into rows, and judges nothing."""
import ast
import io
import tokenize
import warnings

from stet import Extent, InvalidPython, Kind, Parsed, Role, Row

# The warnings are about the file's style, such as an unknown escape in a string.
warnings.simplefilter("ignore")


def by_name(groups):
    return {name: meaning for meaning, names in groups.items() for name in names.split()}


KINDS = by_name({
    Kind.function_def: "FunctionDef",
    Kind.async_function_def: "AsyncFunctionDef",
    Kind.class_def: "ClassDef",
    Kind.import_statement: "Import",
    Kind.import_from: "ImportFrom",
    Kind.assignment: "Assign AnnAssign",
    Kind.aug_assignment: "AugAssign",
    Kind.deletion: "Delete",
    Kind.global_names: "Global",
    Kind.nonlocal_names: "Nonlocal",
    Kind.if_statement: "If",
    Kind.for_loop: "For AsyncFor",
    Kind.while_loop: "While",
    Kind.with_block: "With AsyncWith",
    Kind.match_block: "Match",
    Kind.try_block: "Try TryStar",
    Kind.return_statement: "Return",
    Kind.raise_statement: "Raise",
    Kind.break_statement: "Break",
    Kind.continue_statement: "Continue",
    Kind.assert_statement: "Assert",
    Kind.expression_statement: "Expr",
    Kind.pass_statement: "Pass",
    Kind.identifier: "Name",
    Kind.attribute: "Attribute",
    Kind.subscript: "Subscript",
    Kind.call: "Call",
    Kind.starred: "Starred",
    Kind.named_expression: "NamedExpr",
    Kind.lambda_: "Lambda",
    Kind.bool_op: "BoolOp",
    Kind.binary_op: "BinOp",
    Kind.unary_op: "UnaryOp",
    Kind.comparison: "Compare",
    Kind.conditional: "IfExp",
    Kind.formatted: "JoinedStr FormattedValue Slice",
    Kind.dict: "Dict",
    Kind.set: "Set",
    Kind.list: "List",
    Kind.tuple: "Tuple",
    Kind.comprehension: "ListComp SetComp DictComp",
    Kind.generator: "GeneratorExp",
    Kind.await_expression: "Await",
    Kind.yield_expression: "Yield YieldFrom",
    Kind.module: "Module",
    Kind.parameter: "Parameter",
    Kind.alias: "alias",
    Kind.with_item: "withitem",
    Kind.match_case: "match_case",
    Kind.capture: "MatchAs MatchStar MatchMapping",
    Kind.handler: "ExceptHandler",
    Kind.clause: "comprehension",
    Kind.keyword: "keyword",
})

ROLES = by_name({
    Role.body: "body",
    Role.orelse: "orelse",
    Role.finalbody: "finalbody",
    Role.handler: "handlers",
    Role.decorator: "decorator_list",
    Role.base: "bases",
    Role.target: "target targets optional_vars pattern",
    Role.subject: "value context_expr exc subject operand elt left right default",
    Role.condition: "test guard ifs type",
    Role.iterable: "iter",
    Role.item: "elts values items names comparators generators cases",
    Role.key: "key keys",
    Role.callee: "func",
    Role.argument: "args keywords",
    Role.subscript: "slice",
})

# Operators are given in a node's text, and annotations have no bearing on a check.
LEFT_OUT = {"ctx", "op", "ops", "annotation", "returns", "type_ignores", "type_params"}

FUNCTIONS = {ast.FunctionDef, ast.AsyncFunctionDef}


class Parameter(ast.AST):
    """One parameter with its default, which ast keeps in separate lists. Its name has any stars."""
    _fields = ("name", "default")


def parameters(arguments):
    positional = arguments.posonlyargs + arguments.args
    defaults = [None] * (len(positional) - len(arguments.defaults)) + arguments.defaults
    found = [Parameter(arg.arg, default) for arg, default in zip(positional, defaults)]
    if arguments.vararg:
        found.append(Parameter("*" + arguments.vararg.arg, None))
    found += [Parameter(arg.arg, default) for arg, default in zip(arguments.kwonlyargs, arguments.kw_defaults)]
    if arguments.kwarg:
        found.append(Parameter("**" + arguments.kwarg.arg, None))
    return found


def children(node):
    found = []
    for field, value in ast.iter_fields(node):
        if field in LEFT_OUT:
            continue
        if isinstance(value, ast.arguments):
            found += [(Role.parameter, parameter) for parameter in parameters(value)]
            continue
        for child in value if isinstance(value, list) else [value]:
            if isinstance(child, ast.AST):
                found.append((ROLES.get(field, Role.other), child))
    return found


def encodable(text):
    """Escapes lone surrogates, which UTF-8 can't hold."""
    return text.encode("utf-8", "backslashreplace").decode("utf-8")


def literal(value):
    if value is None:
        return Kind.none_literal, ""
    if isinstance(value, bool):
        return Kind.bool_literal, repr(value)
    if isinstance(value, int):
        return (Kind.int_literal, repr(value)) if value < 2**63 else (Kind.other_literal, hex(value))
    if isinstance(value, str) and encodable(value) == value:
        return Kind.text_literal, value
    return Kind.other_literal, ascii(value)


def text(node):
    match node:
        case ast.Name(id=name) | ast.Attribute(attr=name) | ast.keyword(arg=name) | ast.MatchMapping(rest=name):
            return name or ""
        case ast.BinOp(op=op) | ast.BoolOp(op=op) | ast.UnaryOp(op=op) | ast.AugAssign(op=op):
            return type(op).__name__
        case ast.Compare(ops=ops):
            return " ".join(type(op).__name__ for op in ops)
        case ast.FormattedValue(conversion=conversion):
            return f"format {conversion}"
        case ast.Slice(lower=lower, upper=upper, step=step):
            return ":".join("_" if part else "" for part in (lower, upper, step))
        case ast.Global(names=names) | ast.Nonlocal(names=names):
            return " ".join(names)
        case ast.ImportFrom(level=level, module=module):
            return "." * level + (module or "")
        case ast.alias(name=name, asname=asname):
            return f"{name} {asname}" if asname else name
    return getattr(node, "name", None) or ""


def extent(function, lines):
    first = function.lineno
    if function.decorator_list:
        # ast only has the line of a decorator's expression, and its @ may be above that.
        first = function.decorator_list[0].lineno
        while first > 1 and not lines[first - 1].lstrip().startswith("@"):
            first -= 1
    return Extent(function.lineno, first, function.end_lineno)


def flatten(tree, lines):
    rows, extents, pending = [], [], [(Role.other, tree, 1)]
    while pending:
        role, node, line = pending.pop()
        line = getattr(node, "lineno", line)
        if isinstance(node, ast.Constant):
            kind, name = literal(node.value)
        else:
            kind, name = KINDS.get(type(node).__name__, Kind.other), text(node)
            if type(node) in FUNCTIONS:
                extents.append(extent(node, lines))
        below = children(node)
        rows.append(Row(kind, role, name, line, len(below)))
        pending += [(child_role, child, line) for child_role, child in reversed(below)]
    return rows, extents


def source_lines(source):
    """Splits a file as Python's parser does, which settles the line endings before it decodes."""
    source = source.replace(b"\r\n", b"\n").replace(b"\r", b"\n")
    encoding, _ = tokenize.detect_encoding(io.BytesIO(source).readline)
    return source.decode(encoding).split("\n")


def parse(source):
    try:
        tree = ast.parse(source)
        lines = source_lines(source)
    except SyntaxError as error:
        raise InvalidPython(error.lineno if (error.lineno or 0) > 0 else None, encodable(error.msg))
    except ValueError as error:
        raise InvalidPython(None, encodable(str(error)))
    except (RecursionError, MemoryError):
        raise InvalidPython(None, "it's nested too deeply for Python's parser")
    rows, extents = flatten(tree, lines)
    return Parsed(rows, extents, [encodable(line) for line in lines])
