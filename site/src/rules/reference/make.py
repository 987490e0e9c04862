"""Writes the files beside it from Python's own tables, which share nothing with the page's."""
import html.entities
import pathlib
import textwrap

folder = pathlib.Path(__file__).parent
codecs = {
    "windows_1252": "cp1252",
    "latin_1": "latin_1",
    "mac_roman": "mac_roman",
    "windows_1250": "cp1250",
    "windows_1251": "cp1251",
    "dos_437": "cp437",
    "dos_850": "cp850",
}


def codes(text):
    return "+".join(f"{ord(char):x}" for char in text) or "undefined"


# A line for each code page, with the character that each of its 256 bytes stands for.
with open(folder / "code_pages.txt", "w") as file:
    for name, codec in codecs.items():
        print(name, *(codes(bytes([byte]).decode(codec, "ignore")) for byte in range(256)), file=file)

# Each of HTML's names, as in "eacute=e9".
names = [
    f"{name[:-1]}={codes(text)}"
    for name, text in sorted(html.entities.html5.items())
    if name.endswith(";")
]
(folder / "html_names.txt").write_text(textwrap.fill(" ".join(names), 400) + "\n")
