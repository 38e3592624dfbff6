#!/usr/bin/env python3
"""Converts trees on the real disk, and reads the copies back with Python's own codecs."""
import os
import random
import re
import stat

from helpers import CODECS, ENDINGS, MARKED, habits, read, stored, write

FRENCH = "Le ministère a été créé à Montréal.\n\tPremière révision, déjà approuvée.\n"

# What tells an encoding from those that read FRENCH alike, or what only Unicode has.
TELLTALES = {
    "windows-1252": "L’été coûte 40 €.\n", "iso-8859-15": "Au cœur du Québec.\n",
    "cp850": "À Montréal, PREMIÈRE\n", "cp863": "À Montréal, PREMIÈRE\n",
    "utf-8-bom": "Ottawa → Québec\n", "utf-16be": "Merci 😊 !\n",
}
NAMES = [b"a", b"b c", b"back\\slash", b"new\nline", b"r\xe9sum\xe9", "été".encode(), b"x" * 255]


def convert(out, *arguments):
    """The strict umask shows that a copy's permissions come from its original."""
    return habits("--convert", out, *arguments, umask=0o077)


def snapshot(top):
    """Returns each name's mode, bytes and time of change, by its path below `top`."""
    found = {}
    for folder, _, names in os.walk(top):
        for path in [folder] + [folder + b"/" + name for name in names]:
            details = os.lstat(path)
            contents = read(path) if stat.S_ISREG(details.st_mode) else None
            found[path[len(top):]] = (details.st_mode & 0o7777, contents, details.st_ctime_ns)
    return found


def check_page(charset):
    """Converts every character that a page has into it, which checks the program's whole table."""
    upper_half = bytes(range(0x80, 0x100)).decode(CODECS[charset], "ignore")
    own = (FRENCH + TELLTALES.get(charset, "")) * 2
    text = own + "".join(f"{character} ?\n" for character in re.sub("[\x80-\x9f]", "", upper_half))
    for name in "abc":
        write(f"{charset}/{name}", stored(own, charset))
    write(f"{charset}/unicode", stored(text, "utf-8-bom"))
    assert convert(f"{charset}.out", charset).returncode == 0, charset
    assert read(f"{charset}.out/unicode") == stored(text, charset), charset


def fill(rng, folder, depth, texts):
    """Records each file's text in `texts`, by its path."""
    os.mkdir(folder)
    for name in rng.sample(NAMES, rng.randint(1, 5)):
        path = folder + b"/" + name
        luck = rng.random()
        if luck < 0.3 and depth < 3:
            fill(rng, path, depth + 1, texts)
        elif luck < 0.4 and texts:
            original = rng.choice(list(texts))
            os.link(original, path)
            texts[path] = texts[original]
        else:
            pieces = [(FRENCH * 2 + TELLTALES.get(charset, ""), charset, rng.choice(list(ENDINGS)))
                      for charset in rng.choices(list(CODECS), k=rng.choice([1, 1, 2]))]
            # Two pages that read FRENCH alike need something between them to show the join.
            if len({charset for _, charset, _ in pieces} - {"utf-8", *MARKED}) > 1:
                pieces.insert(1, (FRENCH, "utf-8", "lf"))
            write(path, b"".join(stored(*piece) for piece in pieces))
            os.chmod(path, rng.choice([0o644, 0o400, 0o775, 0o4755]))
            texts[path] = "".join(text for text, _, _ in pieces)
    os.chmod(folder, rng.choice([0o755, 0o700, 0o2775]))


def check_random_tree(seed):
    rng = random.Random(seed)
    top, out, texts = b"tree%d" % seed, b"out%d" % seed, {}
    charset, ending = rng.choice(list(CODECS)), rng.choice(list(ENDINGS))
    fill(rng, top, 0, texts)
    own = FRENCH + TELLTALES.get(charset, "")
    for number in range(len(texts) + 1):
        write(top + b"/%d" % number, stored(own, charset, ending))
        texts[top + b"/%d" % number] = own
    options = ["--min-files", "999"] + (["--to-utf8"] if seed % 3 == 0 else [])
    before = snapshot(top)
    result = convert(out, *options, top)
    assert snapshot(top) == before, seed

    # Latin-1 files also fit two other pages, so the other files can tip the region to one of those.
    region = re.search(r"\n  \./ +\d+  (\S+)", result.stdout).group(1)
    assert region == charset or charset == "latin1" and region in ("windows-1252", "iso-8859-15"), seed
    target = "utf-8" if "--to-utf8" in options else region

    expected, refused = {b"": (before[b""][0] & 0o777, None)}, []
    for path, text in texts.items():
        below = path[len(top):]
        try:
            wanted = stored(text, target, ending)
        except UnicodeEncodeError as error:
            refused.append(error.object[:error.start].count(ENDINGS[ending]) + 1)
            continue
        if wanted != before[below][1]:
            expected[below] = (before[below][0] & 0o777, wanted)
            while below := below.rpartition(b"/")[0]:
                expected[below] = (before[below][0] & 0o777, None)

    assert {path: entry[:2] for path, entry in snapshot(out).items()} == expected, (seed, result)
    assert result.returncode == (1 if refused else 0), (seed, result)
    assert sorted(map(int, re.findall(r": line (\d+) has ", result.stderr))) == sorted(refused), seed
    listed = result.stdout.partition("\nConverted copies\n")[2]
    assert listed.count(f": {target}, {ending}\n") == sum(e[1] is not None for e in expected.values())


for page in CODECS.keys() - {"utf-8", *MARKED}:
    check_page(page)
for tree_seed in range(150):
    check_random_tree(tree_seed)
