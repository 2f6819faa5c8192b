"""Reads the words on each sheet of a PDF. It only knows the PDFs that Chromium writes."""
import re
import zlib

# Ink that's paler than this, from 0 for black to 1 for white, counts as unreadable.
PALEST_INK = 0.6

OPERATORS = re.compile(
    r"(?P<save>^q$)|(?P<restore>^Q$)|(?P<color>\S+ \S+ \S+) rg|/G(?P<style>\d+) gs"
    r"|/F(?P<font>\d+) \S+ Tf|<(?P<glyphs>\w+)> Tj", re.M)


def read(pdf):
    """Returns each sheet's readable text. A PDF has no spaces between lines, so all are dropped."""
    objects = dict(re.findall(r"(\d+) 0 obj\n(.*?)\nendobj", pdf.decode("latin-1"), re.S))
    pages = [body for body in objects.values() if body.startswith("<</Type /Page\n")]
    return ["".join(readable_text(page, objects).split()) for page in pages]


def stream(key, owner, objects):
    body = objects[re.search(rf"/{key} (\d+)", owner)[1]]
    return zlib.decompress(body.split("stream\n", 1)[1].encode("latin-1")).decode("latin-1")


def letters(font, objects):
    found = {}
    table = stream("ToUnicode", font, objects).split("endcodespacerange")[1]
    for first, last, code in re.findall(r"^<(\w+)>(?: <(\w+)>)? <(\w+)>$", table, re.M):
        text = bytes.fromhex(code).decode("utf-16-be")
        for i, glyph in enumerate(range(int(first, 16), int(last or first, 16) + 1)):
            found[glyph] = text[:-1] + chr(ord(text[-1]) + i)
    return found


def readable_text(page, objects):
    text, font, darkness, opacity, saved = "", {}, 1, 1, []
    for operator in OPERATORS.finditer(stream("Contents", page, objects)):
        kind = operator.lastgroup
        value = operator[kind]
        if kind == "save":
            saved.append((darkness, opacity))
        elif kind == "restore":
            darkness, opacity = saved.pop()
        elif kind == "color":
            darkness = 1 - sum(map(float, value.split())) / 3
        elif kind == "style":
            alpha = re.search(r"/ca ([\d.]+)", objects[value])
            opacity = float(alpha[1]) if alpha else opacity
        elif kind == "font":
            font = letters(objects[value], objects)
        elif 1 - darkness * opacity <= PALEST_INK:
            text += "".join(font.get(int(glyph, 16), "?") for glyph in re.findall("....", value))
    return text
