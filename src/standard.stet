// Which names belong to Python's standard library, and how far a call of one can reach.

pub type Access =
  | computes  // Its result comes from its arguments.
  | reads     // It may read something that the project's code wrote, such as a file.
  | runs      // It may run the project's code.

// Returns none for a name that isn't the library's, or that holds what other code puts there.
pub fn access(dotted: Str) -> Access? {
  match dotted {
    "os.environ" | "sys.argv" | "sys.modules" | "sys.path" => none
    "os.popen" | "os.system" => :runs
    "os.path.basename" | "os.path.dirname" | "os.path.join" => :computes
    _ if dotted.strip_prefix("builtins.") is some(name) => builtins.get(name.cut('.').0)
    else => modules.get(dotted.cut('.').0)
  }
}

expect access("base64.b64decode") == some(:computes) and access("os.environ.get") == some(:reads)
expect access("builtins.bytes.fromhex") == some(:computes) and access("builtins.np") is none
expect access("bank.json") is none and access(".json") is none

fn listed(computing: Str, reading: Str, running: Str) -> Map<Text, Access> {
  var accesses = Map<Text, Access>()
  for name in computing.words() { accesses[name] = :computes }
  for name in reading.words() { accesses[name] = :reads }
  for name in running.words() { accesses[name] = :runs }
  accesses
}

const builtins = listed(computing_builtins, "input open print setattr", "")

const modules =
  listed(computing_modules, reading_modules, "ctypes importlib pkgutil runpy subprocess")

const computing_builtins = """
  __file__ __name__ aiter anext ascii bin bytearray bytes compile complex delattr dict dir filter
  float frozenset hex int issubclass list map memoryview object oct set slice str tuple vars
  """

const computing_modules = """
  abc array ast base64 binascii bisect calendar cmath collections colorsys copy dataclasses decimal
  difflib enum fnmatch fractions functools graphlib hashlib heapq hmac html ipaddress itertools json
  keyword math numbers operator pprint quopri re reprlib secrets shlex statistics string struct
  textwrap tomllib types typing unicodedata uuid zlib
  """

const reading_modules = """
  aifc annotationlib antigravity argparse asynchat asyncio asyncore atexit audioop bdb bz2 cgi cgitb
  chunk cmd code codecs codeop compileall compression concurrent configparser contextlib contextvars
  copyreg cProfile crypt csv curses datetime dbm dis distutils doctest email encodings ensurepip
  errno faulthandler fcntl filecmp fileinput ftplib gc genericpath getopt getpass gettext glob grp
  gzip http idlelib imaplib imghdr imp inspect io lib2to3 linecache locale logging lzma mailbox
  mailcap marshal mimetypes mmap modulefinder msilib msvcrt multiprocessing netrc nis nntplib nt
  ntpath nturl2path opcode optparse os ossaudiodev pathlib pdb pickle pickletools pipes platform
  plistlib poplib posix posixpath profile pstats pty pwd py_compile pyclbr pydoc pydoc_data pyexpat
  queue random readline resource rlcompleter sched select selectors shelve shutil signal site smtpd
  smtplib sndhdr socket socketserver spwd sqlite3 sre_compile sre_constants sre_parse ssl stat
  stringprep sunau symtable sys sysconfig syslog tabnanny tarfile telnetlib tempfile termios this
  threading time timeit tkinter token tokenize trace traceback tracemalloc tty turtle turtledemo
  unittest urllib uu venv warnings wave weakref webbrowser winreg winsound wsgiref xdrlib xml xmlrpc
  zipapp zipfile zipimport zoneinfo
  """
