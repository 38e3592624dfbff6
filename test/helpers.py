"""What the scripts share: running the built program, and making files with Python's own codecs."""
import os
import subprocess

# Python's name for each encoding that the program knows. None of these codecs writes a mark.
CODECS = {
    "utf-8": "utf-8", "utf-8-bom": "utf-8", "latin1": "latin1", "windows-1252": "cp1252",
    "iso-8859-15": "iso8859-15", "cp850": "cp850", "cp863": "cp863", "macintosh": "mac_roman",
    "utf-16le": "utf-16-le", "utf-16be": "utf-16-be",
}
MARKED = ["utf-8-bom", "utf-16le", "utf-16be"]
ENDINGS = {"lf": "\n", "crlf": "\r\n", "cr": "\r"}


def habits(*arguments, timeout=120, **options):
    """Runs the program, whose output has to be UTF-8. `options` are those of subprocess.run."""
    result = subprocess.run([os.environ["PROGRAM"], *arguments], capture_output=True, timeout=timeout,
                            **options)
    result.stdout, result.stderr = result.stdout.decode(), result.stderr.decode()
    return result


def output_of(*arguments, **options):
    """Returns what the program prints, and expects exit code 0."""
    result = habits(*arguments, **options)
    assert result.returncode == 0, (arguments, result.returncode, result.stderr)
    return result.stdout


def stored(text, charset, ending="lf", marks_utf16=True):
    """Returns a file's bytes. utf-8-bom always has its mark, whereas UTF-16 may go without."""
    has_mark = charset == "utf-8-bom" or charset in MARKED and marks_utf16
    return ("\ufeff" * has_mark + text.replace("\n", ENDINGS[ending])).encode(CODECS[charset])


def write(path, contents):
    os.makedirs(os.path.dirname(path), exist_ok=True)
    with open(path, "wb") as file:
        file.write(contents)


def read(path):
    with open(path, "rb") as file:
        return file.read()
