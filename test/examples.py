#!/usr/bin/env python3
# Builds the examples as a user would, in a program of their own that has added the package. Code in
# this project may do more, such as print a Cause, so building an example here isn't enough.

import re
import subprocess
import sys
import tempfile
from pathlib import Path

PROJECT = Path(__file__).resolve().parent.parent
README = (PROJECT / "README.md").read_text()

# Each has a name, the steps that build its network, and what's printed of the causes from A to Z.
SINGLE_CAUSES = [
    (
        "a network with a cause of each kind",
        [
            'network.add_group("flood", 5)',
            'network.add_edge("A", "Hub", ["flood"])',
            'network.add_edge("Hub", "Z")',
            'network.add_edge("Hub", "Z")',
            'network.mark_node("Hub")',
        ],
        "single cause: group flood\nsingle cause: edge 0\nsingle cause: node Hub\n",
    ),
    ("a network with no single cause", ['network.add_edge("A", "Z")'] * 2, ""),
    (
        "a network with no route",
        ['network.add_node("A")', 'network.add_node("Z")'],
        "there's no route\n",
    ),
]

# A program can only do this for a type that riskpaths.stet declares, and not for an alias.
OWN_TRAIT = """import local/riskpaths { Answer, Cause }

trait Labeled { label(self) -> Text }

Cause is Labeled { fn label(self) -> Text { "edge" } }
Answer<T: Owned> is Labeled { fn label(self) -> Text { "answer" } }

fn main() { Console.print("{Cause.edge(0).label()} {Answer.proven(0).label()}") }
"""


def main():
    with tempfile.TemporaryDirectory() as folder:
        program = new_program(Path(folder))
        for line, source, shown in readme_examples():
            check(program, f"the example at README.md:{line}", source, shown)
        check_single_causes(program)
        check_demo(program)
        check(program, "a trait of the program's own", OWN_TRAIT, "edge answer\n")


# Returns each example's line, its code and the output that's shown under it. Every fenced block has
# to be part of one, so that none goes unchecked.
def readme_examples():
    matches = list(re.finditer(r"^```stet\n(.*?)^```\n```text\n(.*?)^```$", README, re.M | re.S))
    if not matches or README.count("```") != 4 * len(matches):
        sys.exit("each example in README.md has to be a stet block, and then a text block")
    return [(README.count("\n", 0, match.start()) + 1, *match.groups()) for match in matches]


# Gives the README's print_single_causes the networks that its own example doesn't try.
def check_single_causes(program):
    [example] = [source for _, source, _ in readme_examples() if "fn print_single_causes" in source]
    definitions = example.partition("fn main()")[0]
    for name, steps, expected in SINGLE_CAUSES:
        body = ["var network = Network()", *steps, 'print_single_causes(network, "A", "Z")']
        source = definitions + "fn main() {\n  " + "\n  ".join(body) + "\n}\n"
        check(program, name, source, expected)


def check_demo(program):
    source = (PROJECT / "demo/main.stet").read_text()
    source = source.replace("import riskpaths", "import local/riskpaths")
    check(program, "the demo", source, run(PROJECT, "stet", "run", "demo/main.stet"))


# Takes the README's first two steps.
def new_program(folder):
    program = folder / "program"
    program.mkdir()
    run(program, "stet", "new", ".", "tool", "empty")
    run(program, "stet", "add", PROJECT, "local/riskpaths")
    return program


def check(program, name, source, expected):
    print(f"checking {name}", flush=True)
    (program / "src/main.stet").write_text(source)
    run(program, "stet", "build")
    printed = run(program, program / "tmp/main")
    if printed != expected:
        sys.exit(f"{name} should print:\n{expected}but it printed:\n{printed}")


# Returns what the command printed. If it fails, so does this script.
def run(folder, *command):
    result = subprocess.run(command, cwd=folder, capture_output=True, text=True)
    if result.returncode != 0:
        sys.exit(f"`{' '.join(map(str, command))}` failed:\n{result.stdout}{result.stderr}")
    return result.stdout


main()
