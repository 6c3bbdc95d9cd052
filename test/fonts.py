#!/usr/bin/env python3
# Has Chromium lay out pictures in real fonts, and checks that no words overlap or leave the page.
# The tests in src/ can't see that, since they measure words by the program's own estimates.
import html
import os
import re
import shutil
import subprocess
import sys
import unicodedata

BLOCKS = [
    (0x21, 0x17F),  # Latin
    (0x386, 0x3CE),  # Greek
    (0x400, 0x45F),  # Cyrillic
    (0x5D0, 0x5EA),  # Hebrew
    (0x621, 0x64A),  # Arabic
    (0x2010, 0x205E),  # punctuation
    (0x20A0, 0x20BF),  # currencies
    (0x2190, 0x21FF),  # arrows
    (0x25A0, 0x27BF),  # shapes, suits, dice, chess and dingbats
    (0x1F0A0, 0x1F0DF),  # playing cards
    (0x1F600, 0x1F64F),  # faces
]

# Prints a line for each picture that has a problem. Heights are nominal, as a font's line is taller
# than its letters. A marker's white number is part of its circle.
CHECK = """
const problems = [], pictures = document.querySelectorAll("svg");
for (const svg of pictures) {
  const page = svg.getBoundingClientRect();
  const boxes = [...svg.querySelectorAll("circle, text:not([fill=white])")].map(tag => {
    const { left, right, top, bottom } = tag.getBoundingClientRect();
    if (tag.tagName == "circle") return { left, right, top, bottom };
    const y = tag.getScreenCTM().f + Number(tag.getAttribute("y"));
    const size = parseFloat(getComputedStyle(tag).fontSize);
    return { left, right, top: y - size * 3 / 4, bottom: y + size / 4 };
  });
  const overlap = (a, b) =>
    a.left < b.right && b.left < a.right && a.top < b.bottom && b.top < a.bottom;
  const is_legible = boxes.every((box, index) =>
    page.left <= box.left && box.right <= page.right
      && !boxes.slice(0, index).some(other => overlap(box, other)));
  if (!is_legible) problems.push(svg.parentNode.title);
}
document.body.textContent = `${pictures.length} pictures, illegible: [${problems.join(" ")}]`;
"""


def symbols():
    chars = [chr(code) for first, last in BLOCKS for code in range(first, last + 1)]
    visible = [c for c in chars if unicodedata.category(c)[0] in "LNPS" and c != '"']
    emoji = [c + "\ufe0f" for c in visible if "\u2600" <= c <= "\u27bf"]
    return visible + emoji + ["1\ufe0f\u20e3", "#\ufe0f\u20e3", "\U0001f1eb\U0001f1f7"]


# The symbol is in every kind of text: the title, headings, labels, a note and the key.
def picture(symbol, is_solved):
    name = symbol * 24
    game = f"""\
title {name}
players "{name}", Bob
turn "{name}": "{name}"
  pass, "{name}": seen by Bob
turn reply: Bob
  "{name}", pass: seen by nobody
score 0, 0 if "{name}" is pass
score 1, 1
"""
    if is_solved:
        command = [os.environ["PROGRAM"], "--solve", "-o", "solved.svg"]
        subprocess.check_output(command, input=game.encode())
        with open("solved.svg", encoding="utf-8") as file:
            svg = file.read()
    else:
        svg = subprocess.check_output([os.environ["PROGRAM"]], input=game.encode()).decode()
    return f'<div title="{html.escape(symbol)}">{svg}</div>'


if not shutil.which("chromium"):
    with open(os.environ["SKIP_FILE"], "w") as file:
        file.write("Chromium isn't installed")
    sys.exit(0)

pictures = [picture(symbol, is_solved) for symbol in symbols() for is_solved in (False, True)]
with open("pictures.html", "w", encoding="utf-8") as file:
    file.write(f'<meta charset="utf-8"><body>{"".join(pictures)}<script>{CHECK}</script>')

flags = ["--headless", "--no-sandbox", "--disable-gpu", "--user-data-dir=profile", "--dump-dom"]
dom = subprocess.check_output(["chromium", *flags, "pictures.html"], stderr=subprocess.DEVNULL)
report = html.unescape(re.search(r"<body>(.*)</body>", dom.decode(), re.DOTALL)[1])
if report != f"{len(pictures)} pictures, illegible: []":
    sys.exit(report[:2000])
