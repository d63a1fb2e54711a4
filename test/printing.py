#!/usr/bin/env python3
"""Prints the chart and a mix's grid with Chromium's default settings, and reads each sheet back."""
import collections
import itertools
import os
import re

from built_server import signed_in_lead
from chromium import open_tab, read_sheets

LETTER, A4 = (8.5, 11), (8.27, 11.69)

# This writes a tiny number in two opposite corners of each square, so that the paper shows where each
# one went. It gives the mark, and the headings that the square is under.
NUMBER_THE_SQUARES = """
  styles = new CSSStyleSheet()
  styles.replaceSync(`
    [data-n] { position: relative }
    [data-n]::before, [data-n]::after { content: "[" attr(data-n) "]"; position: absolute; font: 3px/1 monospace }
    [data-n]::before { top: 0; left: 0 }
    [data-n]::after { bottom: 0; right: 0 }`)
  document.adoptedStyleSheets = [styles]
  squares = [...document.querySelectorAll("table .toned")];
  squares.map((square, n) => {
    square.dataset.n = n
    const cell = square.closest("td"), headings = [cell.parentElement.cells[0], cell.closest("table").rows[0].cells[cell.cellIndex]]
    return [...headings.map(it => it.textContent), square.className.match(/failed|disputed|untested|passed/)[0]]
  })
"""


def squeezed(text):
    return "".join(text.split())


def check_prints(tab, address, fluid, marks):
    tab.visit(os.environ["URL"] + address, until="table .toned")
    squares = tab.evaluate(NUMBER_THE_SQUARES)
    on_screen = list(itertools.compress(squares, tab.evaluate("squares.map(it => it.checkVisibility())")))
    assert collections.Counter(mark for _, _, mark in on_screen) == marks
    for paper in [(LETTER, False), (LETTER, True), (A4, False), (A4, True)]:
        sheets = read_sheets(tab.print_to_pdf(*paper))
        on_paper, unnamed = [], set()
        for runs in sheets:
            corners = collections.Counter(re.findall(r"\[(\d+)\]", "".join(run.text for run in runs)))
            legible = squeezed("".join(run.text for run in runs if run.size >= 7.5))
            for row, column, mark in (squares[int(n)] for n, count in corners.items() if count == 2):
                on_paper.append([row, column, mark])
                unnamed |= {name for name in (fluid, row, column) if squeezed(name) not in legible}
        assert sorted(on_paper) == sorted(on_screen), f"{address} on {paper}: {len(on_paper)} of {len(on_screen)} squares."
        assert not unnamed, f"{address} on {paper}: a sheet doesn't name {unnamed} legibly."


def check(lead, tab):
    lead.call("common_materials/add")
    stock = lead.call("catalog/list")
    ids = {it["name"]: it["id"] for it in stock["additives"] + stock["fluids"]}
    fresh = ids["Fresh water"]

    def add(names):
        for name in names:
            ids[name] = lead.call("catalog/add_additive", name=name, purpose="other", unit="pounds_per_barrel")

    def grid(fluid_id, names):
        return f"/?mix={fluid_id}" + "".join(f"~{ids[name]}_2" for name in names)

    products = [f"Product {n}" for n in range(15, 56)]
    add(["Zinc oxide"] + products[:13])
    for one, other, outcome in [("Xanthan gum", "Zinc oxide", "failure"), ("Bentonite", "Zinc oxide", "failure"), ("Bentonite", "Barite", "pass")]:
        pair = {"fluid_id": fresh, "first": {"additive_id": ids[one], "amount": 2}, "second": {"additive_id": ids[other], "amount": 2}}
        lead.call("bench/record", entry={"pair": pair, "outcome": outcome, "tested_on": "2020-01-01", "notes": ""})

    for cookie in lead.cookie.split("; "):
        name, value = cookie.split("=", 1)
        tab.send("Network.setCookie", name=name, value=value, url=os.environ["URL"])

    check_prints(tab, f"/chart?fluid={fresh}", "Fresh water", {"failed": 4, "passed": 2, "untested": 28 * 27 - 6})
    mix = ["Barite", "Bentonite"] + products[:8] + ["Xanthan gum", "Zinc oxide"]
    check_prints(tab, grid(fresh, mix), "Fresh water", {"failed": 2, "passed": 1, "untested": 63})

    long_names = [f"Partially hydrolyzed polyacrylamide, high molecular weight {n}" for n in range(2)]
    add(products[13:] + long_names + [f"{n} {'WWWWWWWW ' * 7}"[:60] for n in range(2)])
    check_prints(tab, f"/chart?fluid={fresh}", "Fresh water", {"failed": 4, "passed": 2, "untested": 60 * 59 - 6})
    plan = {"fluid_id": fresh, "doses": [{"additive_id": ids[name], "amount": 2} for name in products[8:14] + long_names + mix]}
    saved = lead.call("mixes/save", plan=plan, name="Largest")
    check_prints(tab, f"/mixes/{saved}", "Fresh water", {"failed": 2, "passed": 1, "untested": 187})


with signed_in_lead() as lead, open_tab() as tab:
    check(lead, tab)
