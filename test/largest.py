#!/usr/bin/env python3
"""Takes the largest drawings that the limits allow from their plans to their signatures, and then
races two copies of the built server on one database. The scenes are played at the end, and each
starts where the one before left its part."""
import json
from collections import namedtuple
from concurrent.futures import ThreadPoolExecutor

from service import (
    PORTS, REQUIREMENTS, call, filled, hire, ok, rename_everyone, revision, running, submission
)

OPERATIONS, VALUES, MAX_BODY = 500, 200, 4 << 20
TURN = {"code": "10", "process": "Turn", "tool": "T-1", "factory": "Wichita"}
FAILED = {"kind": "failed"}

Shop = namedtuple("Shop", "engineer inspector writer")


def add_part(shop, number):
    """Returns the new part's path."""
    added = ok(shop.engineer, "/parts", {"number": number, "name": "Fan case"})
    return f"/parts/{added['id']}"


def measured(value, count):
    return {"kind": "measured", "values": [value] * count, "unit": "mm"}


def disposition(submission_id, numbers, decision):
    """Its texts are as long as they may be."""
    texts = {"reference": filled("NCR", 200), "reason": filled("Honed", 2000)}
    return {"submission_id": submission_id, "requirements": numbers, "decision": decision, **texts}


def refusal(token, path, body):
    reply = json.loads(call(token, path, body)[1])
    return reply["code"], reply["field"]


def open_lines(shop, part, number):
    lines = ok(shop.writer, f"{part}/revisions/{number}/open")["open"]
    return [line["requirement"]["number"] for line in lines]


# The largest plan, which has the most operations and the most lines, and all but fills a request.

NUMBERS = [str(n) for n in range(REQUIREMENTS)]
FIRST_OPERATIONS_LINES = NUMBERS[::OPERATIONS]
LONG_NAME = filled("", 200)
SHORT_PASS, LONG_PASS = measured(1, 1), measured("-1234567890.123456789", VALUES)


def largest_plan(first_tool=LONG_NAME, factory=LONG_NAME):
    """Returns its operations and its requirements, which take turns in naming them."""
    tools = [first_tool] + [LONG_NAME] * (OPERATIONS - 1)
    operations = [
        {"code": str(n), "process": LONG_NAME, "tool": tool, "factory": factory}
        for n, tool in enumerate(tools)
    ]
    criterion = {"kind": "dimension", "nominal": 0, "plus": 9e9, "minus": 9e9, "unit": "in"}
    size = {"description": "d" * 420, "criterion": criterion}
    requirements = [{"number": n, "operation": str(int(n) % OPERATIONS), **size} for n in NUMBERS]
    return operations, requirements


def every_line(reading, first=None):
    """A submission of all the lines. The first may have another reading."""
    readings = [first or reading] + [reading] * (REQUIREMENTS - 1)
    results = [{"requirement": n, "reading": each} for n, each in zip(NUMBERS, readings)]
    return {**submission([], reading), "results": results}


def enter_the_largest_plan(shop, part):
    first = revision(1, *largest_plan())
    assert len(json.dumps(first, ensure_ascii=False).encode()) > MAX_BODY * 0.98
    ok(shop.engineer, f"{part}/revisions", first)
    assert len(open_lines(shop, part, 1)) == REQUIREMENTS


def pass_every_line(shop, part):
    """One submission has every line, and the rest replace those with the longest readings."""
    submissions = f"{part}/revisions/1/submissions"
    saved = ok(shop.inspector, submissions, every_line(SHORT_PASS))
    assert len(ok(shop.writer, f"{part}/submissions/{saved['id']}")["results"]) == REQUIREMENTS
    for at in range(0, REQUIREMENTS, 700):
        ok(shop.inspector, submissions, submission(NUMBERS[at : at + 700], LONG_PASS))


def change_one_tool_and_sign(shop, part):
    second, reopened = f"{part}/revisions/2", FIRST_OPERATIONS_LINES
    impact = ok(shop.engineer, f"{part}/revisions", revision(2, *largest_plan("T-2")))
    assert ok(shop.writer, f"{second}/changes") == impact
    assert len(ok(shop.writer, f"{second}/plan")["requirements"]) == REQUIREMENTS
    assert open_lines(shop, part, 2) == reopened
    assert call(shop.writer, f"{second}/signature", {})[0] == 409

    ok(shop.inspector, f"{second}/submissions", submission(reopened, LONG_PASS))
    ok(shop.writer, f"{second}/signature", {"draft": ok(shop.writer, f"{second}/report")["draft"]})
    lines = ok(shop.writer, f"{second}/report")["lines"]
    assert [line["requirement"]["number"] for line in lines] == NUMBERS
    assert all(line["evidence"]["reading"] == LONG_PASS for line in lines)
    assert sum(line["is_carried_forward"] for line in lines) == REQUIREMENTS - len(reopened)


def send_passes_late(shop, part):
    """Every line passes for revision 4, which overtakes its pass for revision 3."""
    ok(shop.engineer, f"{part}/revisions", revision(3, *largest_plan("T-2")))
    ok(shop.engineer, f"{part}/revisions", revision(4, *largest_plan("T-3")))
    ok(shop.inspector, f"{part}/revisions/4/submissions", every_line(SHORT_PASS))

    late, field = f"{part}/revisions/3/submissions", "results[0].requirement"
    assert refusal(shop.inspector, late, every_line(SHORT_PASS)) == ("overtaken", field)
    saved = ok(shop.inspector, late, every_line(SHORT_PASS, first=FAILED))
    assert saved["overtaken"] == NUMBERS[1:]


def fail_late_and_waive(shop, part):
    """Every line fails for revision 3, which reopens those that revision 4 didn't change."""
    late = ok(shop.inspector, f"{part}/revisions/3/submissions", every_line(FAILED))
    assert late["nonconforming"] == NUMBERS
    unchanged = [n for n in NUMBERS if n not in FIRST_OPERATIONS_LINES]
    assert open_lines(shop, part, 4) == unchanged

    fourth = f"{part}/revisions/4"
    ok(shop.engineer, f"{fourth}/dispositions", disposition(late["id"], unchanged, "waiver"))
    ok(shop.writer, f"{fourth}/signature", {})
    assert ok(shop.writer, f"{fourth}/report")["waived_lines"] == len(unchanged)


def move_every_operation(shop, part):
    """The last one has lost its requirements."""
    moved, requirements = largest_plan("T-3", factory=filled("Tulsa", 200))
    fewer = [each for each in requirements if each["operation"] != moved[-1]["code"]]
    refused = refusal(shop.engineer, f"{part}/revisions", revision(5, moved, fewer))
    assert refused == ("unchecked_operation", f"plan.operations[{OPERATIONS - 1}]")


# The most failures, on lines whose numbers, readings and texts are all as long as they may be.

LONG_NUMBERS = [filled(n, 64) for n in range(REQUIREMENTS)]
BATCHES = [LONG_NUMBERS[at : at + 625] for at in range(0, REQUIREMENTS, 625)]
LONG_FAILURE = measured("1234567890.123456789", VALUES)


def turned_with(tool, number):
    """A revision in which one operation makes every line."""
    limits = {"kind": "limits", "max": 0, "unit": "mm"}
    size = {"description": "Size", "operation": "10", "criterion": limits}
    return revision(number, [{**TURN, "tool": tool}], [{"number": n, **size} for n in LONG_NUMBERS])


def submit(token, part, batch, reading):
    return ok(token, f"{part}/revisions/1/submissions", submission(batch, reading))["id"]


def submit_every_batch(token, part, reading):
    for batch in BATCHES:
        submit(token, part, batch, reading)


def fail_every_line_twice(shop, part):
    """Each batch is reworked before the next one fails. Returns the last submission's id."""
    ok(shop.engineer, f"{part}/revisions", turned_with("T-1", 1))
    for batch in BATCHES * 2:
        saved = submit(shop.inspector, part, batch, LONG_FAILURE)
        refuse_a_new_tool(shop, part, undecided=batch)
        ok(shop.engineer, f"{part}/revisions/1/dispositions", disposition(saved, batch, "rework"))
    assert len(open_lines(shop, part, 1)) == REQUIREMENTS
    return saved


def refuse_a_new_tool(shop, part, undecided):
    status, reply = call(shop.engineer, f"{part}/revisions", turned_with("T-2", 2))
    assert status == 409 and any(n in json.loads(reply)["error"] for n in undecided)


def refuse_lines_from_other_batches(shop, part, last_submission):
    too_many = disposition(last_submission, BATCHES[-1] + LONG_NUMBERS, "rework")
    _, field = refusal(shop.engineer, f"{part}/revisions/1/dispositions", too_many)
    assert field == f"requirements[{len(BATCHES[-1])}]"


def refuse_the_signer_who_answered(shop, part, signer):
    """Their passes are replaced by ones that are too short to answer the failures."""
    submit_every_batch(signer, part, measured(0, VALUES))
    submit_every_batch(shop.inspector, part, measured(0, 1))
    status, reply = call(signer, f"{part}/revisions/1/signature", {})
    assert (status, json.loads(reply)["code"]) == (403, "own_measurement")


def sign_between_corrections(shop, part, signer):
    """Someone else answers the failures, and the report keeps the names that it's signed with."""
    submit_every_batch(shop.inspector, part, LONG_PASS)
    corrected = filled("Corrected", 200)
    rename_everyone(corrected)
    ok(signer, f"{part}/revisions/1/signature", {})
    rename_everyone(filled("Later", 200))
    lines = ok(shop.writer, f"{part}/revisions/1/report")["lines"]
    assert {line["evidence"]["measured_by_name"] for line in lines} == {corrected}
    settled = [[failure["is_settled"] for failure in line["failures"]] for line in lines]
    assert settled == [[True, True]] * REQUIREMENTS


def take_the_new_tool(shop, part):
    impact = ok(shop.engineer, f"{part}/revisions", turned_with("T-2", 2))
    assert len(impact["recheck"]) == REQUIREMENTS


# Two copies of the server.


def race_a_failure_with_a_signature(shop, part):
    first = f"{part}/revisions/1"
    note = {"number": "1", "description": "No burrs", "operation": "10"}
    plan = revision(1, [TURN], [{**note, "criterion": {"kind": "attribute"}}])
    ok(shop.engineer, f"{part}/revisions", plan)
    ok(shop.inspector, f"{first}/submissions", submission(["1"], {"kind": "passed"}))

    failure = submission(["1"], FAILED)
    with ThreadPoolExecutor(2) as pool:
        calls = [
            pool.submit(call, shop.inspector, f"{first}/submissions", failure, PORTS[0]),
            pool.submit(call, shop.writer, f"{first}/signature", {}, PORTS[1]),
        ]
    assert sorted(each.result()[0] for each in calls) == [201, 409]
    report = ok(shop.writer, f"{first}/report")
    assert ("signature" in report) == (report["open_lines"] == 0)


def play_the_largest_plan(shop):
    part = add_part(shop, "CASE-1")
    enter_the_largest_plan(shop, part)
    pass_every_line(shop, part)
    change_one_tool_and_sign(shop, part)
    send_passes_late(shop, part)
    fail_late_and_waive(shop, part)
    move_every_operation(shop, part)


def play_the_most_failures(shop):
    part, ann = add_part(shop, "CASE-2"), hire("inspector", "writer")
    last_submission = fail_every_line_twice(shop, part)
    refuse_lines_from_other_batches(shop, part, last_submission)
    refuse_the_signer_who_answered(shop, part, ann)
    sign_between_corrections(shop, part, ann)
    take_the_new_tool(shop, part)


def main():
    with running(PORTS) as people:
        shop = Shop(*people)
        play_the_largest_plan(shop)
        play_the_most_failures(shop)
        for attempt in range(40):
            race_a_failure_with_a_signature(shop, add_part(shop, f"PIN-{attempt}"))


main()
