#!/usr/bin/env python3
"""Surveys and converts a tree with many files, and files far larger than the pieces that they're read in."""
import random

from helpers import output_of, read, write

for number in range(30_000):
    folder = b"fr" if number % 3 == 0 else b"en"
    contents = b"\xe9t\xe9\r\n" if folder == b"fr" else "café\n".encode()
    if number % 1000 == 1:
        contents = "café\r".encode()
    write(b"many/%s/%d/r\xe9sum\xe9 %d" % (folder, number % 997, number), contents)

config = output_of("--editorconfig", "many")
assert "[/fr/**]\ncharset = latin1\nend_of_line = crlf\n" in config, config[:1000]
assert config.count("/**]") == 1 and config.count("end_of_line = cr\n") == 30, config[:1000]

# One folder of Latin-1 names that are all as long, with their accents in different places.
rng = random.Random(1)
for number in range(30_000):
    name = bytes(rng.choices(b"abcdefg\xe9", k=30)) + b" %05d" % number
    write(b"flat/" + name, b"a\r\n" if number % 3 == 0 else b"a\n")

assert output_of("--editorconfig", "flat", timeout=20).count("end_of_line = crlf\n") == 10_000

# One folder where 10,000 files share a section, and 10,000 can't because of the last of their type.
for number in range(10_000):
    for extension in (b"bat", b"cmd"):
        write(b"typed/%d.%s" % (number, extension), b"a\r\n")
    for extension in (b"c", b"h", b"txt"):
        write(b"typed/%d.%s" % (number, extension), b"a\n")
write(b"typed/z.cmd", b"a\n")

config = output_of("--editorconfig", "typed", timeout=20)
assert config.count("bat]") == 1 and "[/*.bat]" in config, config[:1000]
assert config.count(".cmd]") == 10_000 and "[/*.cmd]" not in config, config[:1000]

# One folder of old French files, as the program is mostly given.
french = (
    "Le ministère a été créé à Montréal.\r\n"
    "Première révision, déjà approuvée.\r\n"
    "Où est le reçu de l'hôtel?\r\n"
    "See the annex for the details of the plan.\r\n"
).encode("latin1")
for number in range(2_000):
    write(b"french/%d.txt" % number, french * 350)

report = output_of("french")
assert report == (
    "Examined 2,000 text files.\n\nRegions\n"
    "  folder  files  encoding  line endings  indentation\n"
    "  ./      2,000  latin1    crlf          no indentation\n"
), report

line = "Le ministère a été créé à Montréal, il y a trente ans."
write("big/pasted", (line + "\r\n").encode("latin1") * 500_000 + (line + "\n").encode() * 500_000)
write("big/stripes", ((line + "\n").encode("latin1") + (line + "\n").encode("cp850")) * 250_000)
write("big/one-line", b"x" * 50_000_000 + b"\xe9\r\n")
write("big/late-zero", b"text\n" * 2_000_000 + b"\0")
report = output_of("big")
assert "Examined 3 text files.\nSet aside 1 binary file." in report, report
assert "latin1 in lines 1-500000, utf-8 in lines 500001-1000000" in report, report
assert "cp850 in line 6, and 499,994 more switches" in report, report

assert output_of("--convert", "big-copies", "--to-utf8", "big").count(": utf-8, lf\n") == 3
for name, text in [("pasted", (line + "\n") * 1_000_000), ("stripes", (line + "\n") * 500_000),
                   ("one-line", "x" * 50_000_000 + "é\n")]:
    assert read("big-copies/" + name) == text.encode(), name
