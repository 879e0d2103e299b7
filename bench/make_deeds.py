"""Writes generated deeds to time scans on: FOLDER/all.txt, and the same text as FOLDER/many/*.txt.

    python3 bench/make_deeds.py FOLDER [FILES]

Each of the files, 20,000 unless you say, has about 25 KB.
"""
import multiprocessing
import os
import random
import sys

FIRST = "John Mary Samuel Nathaniel Sarah Oliver William Susan Elias Nora Thomas Olive".split()
LAST = "Smith Nelson O'Neal Miles Sullivan Stone North Walker Sellers Lowell Foote Owens".split()
MONTHS = "January February March April May June July September October November".split()
COUNTIES = "Stokes Nash Orange Sullivan Bexar Lincoln Somerset Norfolk".split()
OPENINGS = [
    "THIS INDENTURE, made this {day}th day of {month}, {year}, between {name} and {name}, his wife,"
    " of the County of {county}, parties of the first part, and {name}, party of the second part,",
    "KNOW ALL MEN BY THESE PRESENTS, that I, {name}, of {county} County, on {month} {day}, {year},",
]
CLAUSES = [
    "WITNESSETH, that the said parties of the first part, for and in consideration of the sum of"
    " ${sum} to them in hand paid, the receipt whereof is hereby acknowledged, have granted,"
    " bargained, sold and conveyed unto the said party of the second part, his heirs and assigns,",
    "all that certain lot, tract or parcel of land situate, lying and being in {county} County, and"
    " known as Lot No. {lot} in Block {lot} of {last}'s Addition, as shown on the plat recorded in"
    " Book {lot}, page {page},",
    "being the same premises conveyed to the grantor by {name} by deed dated {month} {day}, {year},"
    " and recorded in Deed Book {lot} at page {page}, to which reference is made.",
    "TO HAVE AND TO HOLD the same, together with all and singular the rights, privileges and"
    " appurtenances thereto belonging, unto the said grantee and his successors forever.",
    "The grantor covenants that he is lawfully seized of said premises in fee simple, that they are"
    " free from all encumbrances, and that he will warrant and defend the title against all"
    " claims.",
    "Subject to the taxes for the year {year}, and to a note for ${sum} payable in {day} annual"
    " installments, with interest at six per cent.",
    "NOW, THEREFORE, in witness whereof the said {name} has hereunto set his hand and seal the day"
    " and year first above written. Signed, sealed and delivered in the presence of {name}.",
    "Saving and excepting the south half of Lot {lot}, and the right of way of the Old Mill Road.",
]
CORNERS = [
    "to a stake", "to an iron pin", "to a white oak", "to a stone in the north line of Lot {lot}",
    "to a point", "to {last}'s corner", "along the south side of the road to a post", "to a pine",
]


def fill(rng, text):
    while "{name}" in text:
        text = text.replace("{name}", f"{rng.choice(FIRST)} {rng.choice(LAST)}", 1)
    return text.format(
        day=rng.randint(4, 20), month=rng.choice(MONTHS), year=rng.randint(1820, 1965),
        county=rng.choice(COUNTIES), last=rng.choice(LAST), lot=rng.randint(1, 240),
        page=rng.randint(1, 900), sum=f"{rng.randint(10, 25000):,}.{rng.choice(['00', '50'])}")


def misread(rng, number):
    wrong = {"0": "O", "1": "l"}
    return "".join(wrong[c] if c in wrong and rng.randrange(12) == 0 else c for c in str(number))


def bearing(rng, style):
    degrees = rng.randint(91, 99) if rng.randrange(150) == 0 else rng.randrange(90)
    d, m, s = (misread(rng, f"{n:02}") for n in (degrees, rng.randrange(60), rng.randrange(60)))
    d = d[1:] if degrees < 10 else d
    sign = rng.choice("*ºo0^?\"") if rng.randrange(4) == 0 else "°"
    sign = "*" if degrees < 10 and sign in "o0" else sign
    meridian, side = rng.choice(["North", "South"]), rng.choice(["East", "West"])
    if style == 0:
        return f"{meridian[0]} {d}{sign}{m}'{s}\" {side[0]}"
    if style == 1:
        return f"{meridian[0]}. {d}{sign} {m}' {side[0]}."
    seconds = rng.choice(["", f" {s} seconds"])
    return f"{meridian} {d} degrees {m} minutes{seconds} {side}"


def distance(rng, unit):
    if rng.randrange(150) == 0:
        return f"{rng.randint(1, 999)}. {rng.randint(10, 99)} {unit}"
    if unit == "feet":
        amount = f"{rng.randint(10, 2600):,}" + rng.choice(["", f".{rng.randrange(100):02}"])
    else:
        tenths, hundredths = f".{rng.randrange(10)}", f".{rng.randrange(100):02}"
        part = rng.choice(["", "", "", tenths, hundredths, " 1/2"])
        amount = f"{rng.randint(2, 400)}{part}"
    return f"{misread(rng, amount)} {unit}"


def deed(rng):
    style = rng.randrange(3)
    unit = rng.choice(["feet", "feet", "feet", "chains", "poles", "perches", "rods", "varas"])
    clauses = [fill(rng, clause) for clause in rng.sample(CLAUSES, rng.randint(5, 8))]
    courses = [
        f"thence {bearing(rng, style)}{rng.choice([' ', ' ', ', ', ' a distance of '])}"
        f"{distance(rng, unit)} {fill(rng, rng.choice(CORNERS))};"
        for _ in range(rng.randint(4, 12))
    ]
    acres = f"containing {rng.randint(1, 640)} acres, more or less."
    opening = fill(rng, rng.choice(OPENINGS))
    parts = [opening, *clauses[:3], "Beginning at a stake;", *courses, acres]
    return wrap(rng, " ".join(parts + clauses[3:]).split(), rng.randint(60, 80))


def wrap(rng, words, width):
    lines, line = [], ""
    for word in words:
        room = width - len(line) - 2
        if len(line) + len(word) < width:
            line = f"{line} {word}" if line else word
        elif word.isalpha() and 2 <= room <= len(word) - 2 and rng.randrange(3) == 0:
            lines.append(f"{line} {word[:room]}-")
            line = word[room:]
        else:
            lines.append(line)
            line = word
    return "\n".join(lines + [line, "", ""])


def file_text(seed):
    rng, text = random.Random(seed), ""
    while len(text) < 24_000:
        text += deed(rng)
    return text.encode()


if __name__ == "__main__":
    folder, count = sys.argv[1], int(sys.argv[2]) if len(sys.argv) > 2 else 20_000
    os.makedirs(f"{folder}/many", exist_ok=True)
    with open(f"{folder}/all.txt", "wb") as whole, multiprocessing.Pool() as pool:
        for number, text in enumerate(pool.imap(file_text, range(count), 100)):
            whole.write(text)
            with open(f"{folder}/many/{number:05}.txt", "wb") as file:
                file.write(text)
