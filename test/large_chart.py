#!/usr/bin/env python3
"""Fills the built server with years of tests and mixes, compares the largest grid with a plain
model, works through the bench plan, and prints how long each screen's query takes."""
import itertools
import random

from built_server import signed_in_lead

TESTS = 2000
MIXES = 100


def random_doses(additives, count):
    return [{"additive_id": id, "amount": random.randint(1, 4) / 2} for id in random.sample(additives, count)]


def record_random_test(lead, fluids, additives, day):
    first, second = random_doses(additives, 2)
    fluid, outcome = random.choice(fluids), random.choice(["pass"] * 5 + ["failure"])
    pair = {"fluid_id": fluid, "first": first, "second": second}
    entry = {"pair": pair, "outcome": outcome, "tested_on": day, "notes": "Hot rolled overnight. " * 5}
    number = lead.call("bench/record", entry=entry)
    if number % 10 == 0:
        lead.call("bench/retire", number=number, reason="Dirty jar")
        outcome = "retired"
    return fluid, outcome, {dose["additive_id"]: dose["amount"] for dose in (first, second)}, day


def expected_mark(tests, planned_fluid, doses, since):
    planned = {dose["additive_id"]: dose["amount"] for dose in doses}
    own = [(outcome, amounts, day) for fluid, outcome, amounts, day in tests if fluid == planned_fluid and amounts.keys() == planned.keys()]

    def is_within(jar, other):
        return all(jar[id] <= other[id] for id in jar)

    def has_failure(jar):
        return any(outcome == "failure" and (jar == amounts or not is_within(jar, amounts)) for outcome, amounts, _ in own)

    passes = [amounts for outcome, amounts, day in own if outcome == "pass" and day >= (since or "") and is_within(planned, amounts)]
    if has_failure(planned):
        return "disputed" if passes else "failed"
    return "untested" if all(map(has_failure, passes)) else "passed"


def check(lead):
    fluids = [lead.call("catalog/add_fluid", name=f"Fluid {n}") for n in range(2)]
    additives = [
        lead.call("catalog/add_additive", name=f"Additive {n}", purpose="other", unit="pounds_per_barrel")
        for n in range(30)
    ]
    tests = [record_random_test(lead, fluids, additives, f"{2018 + n % 3}-01-01") for n in range(TESTS)]
    plans = [{"fluid_id": fluids[0], "doses": random_doses(additives, 20)} for _ in range(MIXES)]
    for n, plan in enumerate(plans):
        lead.call("mixes/save", plan=plan, name=f"Mix {n}")

    for since in (None, "2019-01-01"):
        cells = lead.timed("checking/grid", plan=plans[0], since=since)["cells"]
        marks = {(c["pair"]["first"]["additive_id"], c["pair"]["second"]["additive_id"]): c["verdict"]["mark"] for c in cells}
        assert len(cells) == 190 and len(set(marks.values())) == 4
        for first, second in itertools.combinations(plans[0]["doses"], 2):
            assert marks[first["additive_id"], second["additive_id"]] == expected_mark(tests, fluids[0], [first, second], since)

    assert len(lead.timed("mixes/list")) == MIXES
    assert lead.timed("bench_log/page", query={"search": "hot overnight", "sort": "fluid"})["total"] == TESTS
    records = lead.timed("chart/of_fluid", fluid_id=fluids[0])["records"]
    assert sum(record["failures"] for record in records) == sum(test[:2] == (fluids[0], "failure") for test in tests)
    assert len(lead.timed("backlog/list", query={})["page"]["rows"]) == 25
    check_bench_plan(lead)


def pair_of(jar):
    first, second = ({"additive_id": jar[side]["additive"]["id"], "amount": jar[side]["amount"]} for side in ("first", "second"))
    return {"fluid_id": jar["fluid"]["id"], "first": first, "second": second}


def check_bench_plan(lead):
    assert len(lead.timed("bench_plan/list", query={})["page"]["rows"]) == 25
    for row in lead.call("bench_plan/list", query={"page_size": 50})["page"]["rows"]:
        lead.call("takings/take_jar", jar=pair_of(row["jar"]))
    assert lead.timed("bench_plan/list", query={"search": "mix", "filter": "mine:true"})["page"]["total"] == 50

    plan = lead.call("bench_plan/list", query={"page_size": 1000})
    assert len(plan["page"]["rows"]) == plan["size"]
    for row in plan["page"]["rows"]:
        lead.call("bench/record", entry={"pair": pair_of(row["jar"]), "outcome": "pass", "tested_on": "2020-01-01", "notes": ""})
    assert lead.call("backlog/list", query={})["size"] == lead.call("bench_plan/list", query={})["size"] == 0


random.seed(1)
with signed_in_lead() as lead:
    check(lead)
