#!/usr/bin/env python3
"""Builds random trees on the real disk, with Python's own codecs, hard links and awkward names.

Then it reads the proposed .editorconfig as an editor would, and checks that the settings for each
name give back the very bytes that were written there.
"""
import os
import random
import re

from helpers import CODECS, ENDINGS, output_of, read, stored, write

SENTENCES = [
    "Le ministère a été créé à Montréal.",
    "Première révision, déjà approuvée.",
    "Résumé of the café's early years.",
]
NAMES = [b"a", b"b c", b"[x]", b"{1,2}", b"*", b"?", b"#;", b"back\\slash", b"new\nline",
         b"resume", "résumé".encode(), "résumé".encode("latin1")]


def random_style(rng):
    return rng.choice([*CODECS, "unset"]), rng.choice(list(ENDINGS)), rng.choice(["tab", "2", "4"])


def render(lines, style):
    charset, ending, size = style
    margin = "\t" if size == "tab" else " " * int(size)
    text = "".join(margin * depth + line + "\n" for depth, line in lines)
    if charset == "unset":
        return text.replace("\n", ENDINGS[ending]).encode("ascii")
    return stored(text, charset, ending, marks_utf16=False)


def random_lines(rng, charset):
    sentences = ["Plain English."] if charset == "unset" else SENTENCES
    return [(depth, rng.choice(sentences)) for depth in (0, 1, 2, 0, 1)]


def fill(rng, folder, style, depth, written):
    """Records each text file's lines in `written`, or None if it was pasted together."""
    os.mkdir(folder)
    if rng.random() < 0.4:
        style = random_style(rng)
    for name in rng.sample(NAMES, rng.randint(1, 9)):
        path = folder + b"/" + name
        luck = rng.random()
        if luck < 0.3 and depth < 3:
            fill(rng, path, style, depth + 1, written)
        elif luck < 0.4 and written:
            original = rng.choice(list(written))
            os.link(original, path)
            written[path] = written[original]
        else:
            own = style if rng.random() < 0.8 else random_style(rng)
            lines = random_lines(rng, own[0])
            if luck < 0.45:
                write(path, b"\x89PNG\r\n\x1a\n\0\0")
            elif luck < 0.55:
                lines = random_lines(rng, "utf-8")
                write(path, render(lines, ("latin1", "crlf", "4")) + render(lines, ("utf-8", "lf", "tab")))
                written[path] = None
            else:
                write(path, render(lines, own))
                written[path] = lines


def add_batches(rng, top, written):
    """Adds files that could share a section, among others that its heading would match."""
    for folder, _, _ in list(os.walk(top)):
        for stem in rng.sample([b"a", b"m", b"z"], rng.randint(0, 2)):
            style, extension = random_style(rng), rng.choice([b".bat", b".BAT", b".m4"])
            names = [stem + name + extension for name in rng.sample(NAMES, rng.randint(1, 4))]
            for name in names + [extension] * (rng.random() < 0.1):
                path = folder + b"/" + name
                written[path] = random_lines(rng, style[0])
                write(path, render(written[path], style))


def regex_for(pattern):
    def translate(match):
        token = match.group()
        if token.startswith("\\"):
            return re.escape(token[1])
        if token.startswith("[!"):
            return "[^/" + token[2:]
        if token == "*":
            assert re.fullmatch(r"/\*\.[A-Za-z0-9]+", pattern[match.start() - 1:]), pattern
            return "[^/]*"
        assert token not in "[]{}", pattern
        return {"**": ".*", "?": "[^/]"}.get(token, re.escape(token))

    return ".*" if pattern == "*" else re.sub(r"\\.|\*\*|\[!(?:\\.|[^]])+\]|.", translate, pattern)


def resolve(config, path):
    settings, applies = {}, False
    for line in config.split("\n"):
        if line.startswith("["):
            applies = re.fullmatch(regex_for(line[1:-1]), path, re.DOTALL)
        elif applies and line.startswith("#"):
            settings.setdefault("comments", []).append(line)
        elif applies and line:
            key, value = line.split(" = ")
            settings[key] = value
    return settings


shared_count = 0
for seed in range(300):
    rng = random.Random(seed)
    top, written = b"tree%d" % seed, {}
    fill(rng, top, random_style(rng), 0, written)
    if seed >= 150:
        add_batches(rng, top, written)
    config = output_of("--editorconfig", top)
    shared_count += config.count("/*.")
    for path, lines in written.items():
        settings = resolve(config, path[len(top):].decode("utf-8", "surrogateescape"))
        style = [settings.get(key, "unset") for key in ("charset", "end_of_line", "indent_size")]
        if lines is None:
            assert style == ["unset"] * 3, (path, settings)
            assert settings["comments"][-3:] == [
                "# encoding: latin1 in lines 1-5, utf-8 in lines 6-10",
                "# line endings: crlf in lines 1-5, lf in lines 6-10",
                "# indentation: 4 spaces in lines 2-5, tabs in lines 7-10",
            ], (path, settings)
        else:
            assert render(lines, style) == read(path), (path, settings)

    report = output_of(top)
    file_count = len({os.stat(path).st_ino for path in written})
    assert report.startswith(f"Examined {file_count} text file"), (seed, report)

assert shared_count >= 100, shared_count
