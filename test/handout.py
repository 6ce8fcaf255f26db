#!/usr/bin/env python3
"""Gives random pictures a story and some held labels, and has oracle.py's reader and solver judge
the built program's report, paper and key, with and without --even."""
import itertools
import random
import re
import sys
from fractions import Fraction

sys.dont_write_bytecode = True
from harness import check_pictures, run, seeds
from oracle import combine, is_only_answer, is_same_problem, keeps_order, read
from pictures import crowded_picture, random_picture


def with_holds(text, rng):
    """Returns the text with a ! in place of the padding after some labels, and their numbers."""
    held, chance = set(), rng.choice([0, 0.1, 0.4])
    largest = max(re.findall(r"\d+", text), key=int, default=None)

    def hold(label):
        if rng.random() > (0.7 if label[1] == largest else chance):
            return label[0]
        held.add(label[1])
        return label[1] + "!"

    return re.sub(r"(\d+)(?:[ -]|$|[#=x](?=[#=x]))", hold, text, flags=re.M), held


def possible_answers(text, held, changing):
    """Tries each changing label up to the largest held one. Returns None if some part is open."""
    amounts, zeros, fills = read(text), [], {}
    for size, fill, label in amounts:
        if fill:
            zeros.append(combine(size, 1, fills.setdefault(fill, size), -1))
        if label and label != "?":
            zeros.append(combine(size, 1, {"one": int(label)} if label in held else {label: 1}, -1))

    # Columns are the keys that are ints. Taking them out leaves everything in terms of the labels.
    sizes = [size for size, _, _ in amounts]
    while found := [(zero, key) for zero in zeros for key in zero if isinstance(key, int)]:
        zero, key = found[0]
        zeros, sizes = (
            [combine(form, 1, zero, -Fraction(form.get(key, 0)) / zero[key]) for form in forms]
            for forms in (zeros, sizes)
        )
    if any(isinstance(key, int) for size in sizes for key in size):
        return None

    answers, question = set(), [label for _, _, label in amounts].index("?")
    numbers = [n for n in range(1, max(map(int, held)) + 1) if str(n) not in held]
    for labels in itertools.permutations(numbers, len(changing)):
        known = {"one": 1, **dict(zip(changing, labels))}

        def value(form):
            return sum(times * known[key] for key, times in form.items())

        if any(known[old] == int(old) for old in changing) or any(map(value, zeros)):
            continue
        if not keeps_order([*zip(changing, labels), *zip(held, held)]):
            continue
        if all(size > 0 and size % 1 == 0 for size in map(value, sizes)):
            answers.add(value(sizes[question]))
    return answers


def check_variant(text, held, labels, answer, problem):
    """The story names the label of each part and brace in turn, and then those of the totals."""
    story, drawing = problem.split("\n\n", 1)
    assert is_only_answer(drawing, answer) and "!" not in drawing
    assert is_same_problem(text, drawing, keeps_numbers=False, held=held)

    # Totals may be drawn in another order.
    told = re.fullmatch(r"  Of (.*)\.", story)[1].split(" and ")
    drawn = [label for _, _, label in read(drawing) if label and label != "?"]
    in_order = len(labels) - len(re.findall(r"} \d+ *(?=[}:]|$)", text, flags=re.M))
    assert told[:in_order] == drawn[:in_order] and sorted(told) == sorted(drawn)
    assert len(set(zip(labels, told))) == len(set(labels))

    alone = run(drawing, "--variants", "0").stdout
    return alone.split("\n\n", 1)[1].split("\n\nCloser to scale\n")[0]


def without_drawings(report):
    return re.findall(r"^(?:Variant |  Of ).*", report.stdout, flags=re.M), report.stderr


def check_handouts(text, rng, is_even):
    labels = [label for _, _, label in read(text) if label and label != "?"]
    marked, held = with_holds(text, rng)
    typed = "> Of " + " and ".join(f"{{{label}}}" for label in labels) + ".\n" + marked
    options = ["--seed", str(rng.randrange(1000))]
    if is_even:
        scaled = run(typed, *options)
        options.append("--even")
        assert without_drawings(run(typed, *options)) == without_drawings(scaled)
    report, paper, key = (run(typed, *options, *form) for form in ([], ["--paper"], ["--key"]))
    plain = run("//\n" + text, "--variants", "0")
    solved, *variants = report.stdout[:-1].split("\n\nVariant ")
    assert solved + "\n" == plain.stdout
    assert report.returncode == paper.returncode == key.returncode == plain.returncode
    if plain.returncode != 0:
        assert paper.stdout == key.stdout == ""
        assert paper.stderr == key.stderr == solved.split("\n\n")[0] + "\n"
        return "no answer"

    original = Fraction(re.match(r"One answer: \? = (\S+)", solved)[1])
    answers, questions, workings = {original}, [], []
    for number, variant in enumerate(variants, 1):
        heading, problem = variant.split("\n", 1)
        answer = re.fullmatch(rf"{number} \(\? = ([1-9]\d*)\)", heading)[1]
        answers.add(int(answer))
        working = check_variant(text, held, labels, answer, problem)
        questions.append(f"Question {number}\n{problem}\n")
        workings.append(f"Question {heading}\n\n{working}\n")
    assert len(answers) == len(variants) + 1 and (held or len(variants) == 3)
    assert paper.stdout == "\n".join(questions) and key.stdout == "\n".join(workings)
    shortfall = f"barmodel: only {len(variants)} of 3 variants could be made\n"
    assert report.stderr == paper.stderr == key.stderr == (shortfall if len(variants) < 3 else "")

    changing = sorted(set(labels) - held)
    if held and len(changing) <= 2 and max(map(int, held)) <= 60:
        if possible := (possible_answers(text, held, changing) or set()) - {original}:
            assert run(typed, *options, "--paper", "--variants", str(len(possible))).stderr == ""
            return "all found"
    return "enough" if len(variants) == 3 else "too few"


def check(text, _make, seed):
    outcome = check_handouts(text, random.Random(seed), is_even=False)
    check_handouts(text, random.Random(seed), is_even=True)
    return outcome


trials = [(make, seed) for seed in seeds(500) for make in (random_picture, crowded_picture)]
check_pictures(check, trials, ["no answer", "all found", "enough", "too few"], least=20)
