"""Makes up pictures at random, for the scripts to give to the built program."""
import itertools
import re


def random_picture(rng):
    """Each label is typed as @ at first."""
    lines, edges = [], set()
    for _ in range(rng.randint(1, 3)):
        slots = sorted({rng.choice([0, 0, 0, 2]), *rng.sample(range(1, 8), rng.randint(2, 3))})
        parts = []
        for left, right in zip(slots, slots[1:]):
            label = rng.choice(["@", "", "", ""])
            parts.append(label.center((right - left) * 6 - 1, rng.choice("##=x  ")))
        lines.append(" " * (slots[0] * 6) + "[" + "|".join(parts) + "]")
        edges.update(slots)
    counted = rng.randint(0, len(lines))
    for at in range(counted):
        lines[at] = lines[at].ljust(45) + ("} @" if at == 0 else "}")
    for _ in range(rng.randint(0 if counted else 1, 2)):
        left, right = sorted(rng.sample(sorted(edges), 2))
        lines.append(" " * (left * 6) + "<" + "@".center((right - left) * 6 - 1, "-") + ">")
    text = "\n".join(lines)
    labels = ["?"] + [str(rng.randint(1, 9)) for _ in range(text.count("@") - 1)]
    rng.shuffle(labels)
    return re.sub("@", lambda _: labels.pop(), text)


def crowded_picture(rng):
    """Has true labels, braces that touch a bar or share a line, and totals that pass bars by."""
    places = sorted(rng.sample(range(rng.choice([10, 30, 300])), 8))
    bars = [sorted(rng.sample(range(8), rng.randint(2, 4))) for _ in range(rng.randint(1, 3))]
    edges = sorted({slot for bar in bars for slot in bar})

    def inside(left, right, is_brace):
        size = places[right] - places[left]
        label = str(size) if is_brace or rng.random() < 0.6 else ""
        fill = "-" if is_brace else rng.choice([" ", {1: "#", 2: "=", 3: "x"}.get(size, " ")])
        return label.center((right - left) * 7 - 1, fill)

    def pieces(slots, is_brace):
        return "|".join(inside(left, right, is_brace) for left, right in zip(slots, slots[1:]))

    def with_brace(line, first_slot):
        free = [slot for slot in edges if slot >= first_slot]
        if len(free) < 2 or rng.random() < 0.5:
            return line
        slots = sorted(rng.sample(free, rng.randint(2, min(len(free), 3))))
        touches = len(line) > slots[0] * 7
        return line.ljust(slots[0] * 7) + "<" + pieces(slots, True)[touches:] + ">"

    rows = []
    for bar in bars:
        line = " " * (bar[0] * 7) + "[" + pieces(bar, False) + "]"
        rows.append((with_brace(line, bar[-1]), places[bar[-1]] - places[bar[0]]))
        if rng.random() < 0.4:
            rows.append((with_brace("", 0), 0))
    lines = [line.ljust(52) for line, _ in rows]
    for _ in range(rng.randint(1, 3)):
        marks = ["}"] + [rng.choice("}:") for _ in rows[1 : rng.randint(1, len(rows))]]
        marks[0] += f" {sum(size for (_, size), mark in zip(rows, marks) if mark == '}')}"
        lines = [a + b.ljust(8) for a, b in itertools.zip_longest(lines, marks, fillvalue="")]
    text = "\n".join(lines)
    asked = rng.choice(list(re.finditer(r"\d+", text)))
    return text[: asked.start()] + "?".ljust(len(asked[0])) + text[asked.end() :]


def tangled_picture(rng):
    """Has bars of one length that are mostly filled, some with their inner edges out of line."""
    sizes, length, lines = dict(zip("#=x", rng.sample(range(1, 7), 3))), rng.choice([6, 8, 12]), []
    for _ in range(rng.randint(2, 4)):
        line, at, usual, shift = "[", 0, rng.choice("#=x"), rng.choice([0, 0, 1, 2])
        while at < length:
            fill = usual if rng.random() < 0.75 else rng.choice("#=x ")
            size = sizes.get(fill) or rng.randint(1, 4)
            if at + size > length:
                fill, size = " ", length - at
            at += size
            label = str(size * 500) if rng.random() < 0.2 else ""
            line += label.center(at * 12 + shift * (at < length) - len(line), fill) + "|"
        lines.append(line[:-1] + "]")
    brace = "<" + str(length * 500).center(length * 12 - 1, "-") + ">"
    return "\n".join([lines[0] + " } ?", *lines[1:], brace])
