"""A second reader and solver, which share nothing with the program that they judge."""
import itertools
import re
from fractions import Fraction


def read(text):
    """Returns (size, fill, label) for each amount. A size maps columns to their coefficients."""
    pieces, totals = read_apart(text)
    return pieces + totals


def read_apart(text):
    amounts, totals = [], {}
    for number, line in enumerate(text.split("\n")):
        bar = re.search(r"\[.*\]", line)
        for drawn in re.finditer(r"\[.*\]|<.*?>|\{.*?\}", line):
            start = drawn.start()
            left = start - 1 if bar and start == bar.end() else start
            for inside in drawn.group()[1:-1].split("|"):
                start += len(inside) + 1
                fill, label = re.search(r"[#=x]", inside), re.search(r"[\d.?]+", inside)
                amounts.append(({start: 1, left: -1}, fill and fill[0], label and label[0]))
                left = start
            line = line[: drawn.start()] + " " * len(drawn.group()) + line[drawn.end() :]
        for mark in re.finditer(r"([}:]) ?([\d.?]*)", line):
            total = totals.pop((number - 1, mark.start()), [{}, None, None])
            totals[number, mark.start()] = total
            total[2] = mark[2] or total[2]
            if bar and mark[1] == "}":
                total[0] = combine(total[0], 1, {bar.end() - 1: 1, bar.start(): -1}, 1)
    return amounts, list(totals.values())


def combine(a, times_a, b, times_b):
    sums = {key: Fraction(a.get(key, 0) * times_a + b.get(key, 0) * times_b) for key in {*a, *b}}
    return {key: value for key, value in sums.items() if value}


def is_possible(zeros, positives):
    """Substitution, and then Fourier-Motzkin elimination. The key "one" holds the constant."""
    while zeros:
        zero, *zeros = zeros
        key = next((key for key in zero if key != "one"), None)
        if key is None:
            if zero:
                return False
            continue
        zeros, positives = (
            [combine(form, 1, zero, -Fraction(form.get(key, 0)) / zero[key]) for form in forms]
            for forms in (zeros, positives)
        )
    while keys := {key for form in positives for key in form} - {"one"}:
        key = min(keys, key=lambda key: sum(key in form for form in positives))
        ups = [form for form in positives if form.get(key, 0) > 0]
        downs = [form for form in positives if form.get(key, 0) < 0]
        positives = [form for form in positives if key not in form]
        positives += [combine(up, -down[key], down, up[key]) for up in ups for down in downs]
        positives = [dict(form) for form in {frozenset(form.items()) for form in positives}]
    return all(form.get("one", 0) > 0 for form in positives)


def can_be(text, sign=None, answer=None):
    """Can the ? be below (-1), at (0) or above (1) this answer? With neither, can it be anything?"""
    zeros, positives, fills = [], [], {}
    for size, fill, label in read(text):
        positives.append(size)
        if fill:
            zeros.append(combine(size, 1, fills.setdefault(fill, size), -1))
        if label == "?" and answer:
            excess = combine(size, 1, {"one": Fraction(answer)}, -1)
            (positives if sign else zeros).append(combine(excess, sign or 1, {}, 0))
        elif label and label != "?":
            zeros.append(combine(size, 1, {"one": Fraction(label)}, -1))
    return is_possible(zeros, positives)


def is_only_answer(text, answer):
    return [can_be(text, sign, answer) for sign in (-1, 0, 1)] == [False, True, False]


def must_meet(amounts, a, b):
    """Are two columns in one place whatever the numbers are, if equal labels stay equal?"""
    zeros, firsts = [], {}
    for size, fill, label in amounts:
        zeros += [combine(size, 1, firsts.setdefault(key, size), -1) for key in (fill, label) if key]
    return not is_possible(zeros, [{a: 1, b: -1}])


def arrows_are_clear(drawing):
    """Is the < of each arrow that touches a bar in a column that has no edge?"""
    edges = {column for size, _, _ in read_apart(drawing)[0] for column in size}
    tips = {found.end() - 1 for line in drawing.split("\n") for found in re.finditer("]<", line)}
    return not edges & tips


def keeps_order(labels):
    """Takes (old, new) pairs."""
    news = [new for _, new in sorted((Fraction(old), Fraction(new)) for old, new in labels)]
    return news == sorted(news)


def is_same_problem(text, drawing, keeps_numbers, held=()):
    (pieces, totals), (new_pieces, new_totals) = read_apart(text), read_apart(drawing)
    if len(pieces) != len(new_pieces) or not arrows_are_clear(drawing):
        return False
    moves = {pair for old, new in zip(pieces, new_pieces) for pair in zip(old[0], new[0])}
    for (a, moved_a), (b, moved_b) in itertools.combinations(moves, 2):
        if a == b or (moved_a == moved_b and not must_meet(pieces + totals, a, b)):
            return False

    def moved(size):
        result = {}
        for column, times in size.items():
            result = combine(result, 1, {dict(moves)[column]: times}, 1)
        return result

    kept = (None, "?", *held)

    def matches(olds, news):
        labels = {(old[2], new[2]) for old, new in zip(olds, news)}
        return (
            [(moved(size), fill) for size, fill, _ in olds] == [tuple(new[:2]) for new in news]
            and len(labels) == len({old for old, _ in labels}) == len({new for _, new in labels})
            and all((old == new) == (keeps_numbers or old in kept) for old, new in labels)
            and all(new not in (None, "?") for old, new in labels if old != new)
            and keeps_order([pair for pair in labels if pair[0] not in (None, "?")])
        )

    orders = itertools.permutations(new_totals)
    return any(matches(pieces + totals, new_pieces + list(order)) for order in orders)
