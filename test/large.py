#!/usr/bin/env python3
# Runs a case far larger than any building through both commands, and checks the printed figures.
import collections, datetime, json, os, random, re, subprocess, time

APARTMENTS = int(os.environ.get("APARTMENTS", 1000))
LATER_ROUNDS = int(os.environ.get("LATER_ROUNDS", 3))
TENANTS = 10 * APARTMENTS
FUND, MINIMUM, CAP = 5000 * TENANTS, 1500, 16000
rng = random.Random(1)


def span(longest):
    first = datetime.date(2015, 1, 1) + datetime.timedelta(rng.randrange(3650))
    return {"from": str(first), "to": str(first + datetime.timedelta(rng.randrange(longest)))}


def outage(apartments):
    return {"apartments": apartments, "condition": rng.choice(["no_heat", "no_water"]), **span(60)}


def cents(dollars):
    return int(re.sub(r"\D", "", dollars))


def run(*arguments):
    start = time.time()
    output = subprocess.run(
        [os.environ["PROGRAM"], *arguments, "case.json"], check=True, stdout=subprocess.PIPE
    ).stdout
    print(f"{' '.join(arguments)}: {time.time() - start:.1f} s")
    return output.decode()


apartments = [f"A{n}" for n in range(APARTMENTS)]
claims = [
    {
        "id": f"C{n}",
        "tenant": f"T{n}",
        "household": f"H{n // 3}",
        "contested": n % 17 == 0,
        "tenancies": [{"apartment": apartments[n // 10], **span(1500)}],
        "expenses": [{"receipt": f"R{n // 2}", "amount": n // 2 % 900, "description": "Heater"}],
    }
    for n in range(TENANTS)
]
case = {
    "title": "Large",
    "plan": {
        "fund": FUND,
        "minimum_award": MINIMUM,
        "household_cap": CAP,
        "from": "2015-01-01",
        "to": "2024-12-31",
        "points_per_month": {"no_heat": 10, "no_water": 8, "no_heat_or_water": 15},
    },
    "outages": [outage(apartments) for _ in range(20)]
    + [outage([name]) for name in apartments for _ in range(20)],
    "claims": claims + [{**claim, "id": claim["id"] + "b"} for claim in claims[::7]],
}
with open("case.json", "w") as file:
    json.dump(case, file)

amounts, households = {}, collections.Counter()
report = run("report")
for line in report.split("\n\n")[1].splitlines()[1:]:
    tenant, household, _, _, award, held_back, *notes = line.replace(",", "").split()
    assert cents(award if int(tenant[1:]) % 17 == 0 else held_back) == 0, line
    amounts[tenant] = cents(award) + cents(held_back)
    households[household] += amounts[tenant]

assert len(amounts) == TENANTS
assert sum(amounts.values()) == FUND * 100
assert min(amounts.values()) == MINIMUM * 100
assert max(households.values()) == CAP * 100

promised = {
    re.search(r"Dear (\w+),", letter)[1]: cents(re.search(r"\$[\d,]+\.\d\d", letter)[0])
    for letter in run("letters").split("\f")
}
assert promised == amounts

# Names such as T12 and T21 have the same digits, so nearly every tenant looks like another.
anagrams = collections.defaultdict(list)
for claim in claims:
    anagrams["".join(sorted(claim["tenant"]))].append(f'"{claim["tenant"]}"')

assert [line for line in report.splitlines() if "look alike" in line] == [
    f"- These tenants look alike, but were counted separately: {', '.join(names)}."
    for names in anagrams.values()
    if len(names) > 1
]


# A household's three tenants are in two apartments if their numbers cross a multiple of ten.
def is_split(members):
    stays = [claim["tenancies"][0] for claim in members]
    return any(
        one["apartment"] != other["apartment"]
        and max(one["from"], other["from"]) <= min(one["to"], other["to"])
        for one in stays
        for other in stays
    )


split = {claims[n]["household"] for n in range(0, TENANTS, 3) if is_split(claims[n : n + 3])}
assert re.findall(r"Household (\w+) shares one cap", report) == sorted(split) != []

# Every contested claim is decided in some later round, and two thirds of them are rejected.
fates = {
    claim["id"]: (rng.randrange(LATER_ROUNDS), rng.choice(["upheld", "rejected", "rejected"]))
    for claim in case["claims"]
    if claim["contested"]
}
case["later_rounds"] = [{"upheld": [], "rejected": []} for _ in range(LATER_ROUNDS)]
for claim_id, (at, outcome) in fates.items():
    case["later_rounds"][at][outcome].append(claim_id)
with open("case.json", "w") as file:
    json.dump(case, file)

assert run("report", "--round", "1") == report

lost = {claim["tenant"] for claim in case["claims"] if "rejected" in fates.get(claim["id"], ())}
totals, payments, households = {}, {}, collections.Counter()
for line in run("report").split("\n\n")[1].splitlines()[1:]:
    tenant, household, _, _, before, now, held_back, *notes = line.split()
    assert cents(held_back) == 0, line
    totals[tenant] = cents(before) + cents(now)
    households[household] += totals[tenant]
    assert totals[tenant] >= amounts[tenant] or tenant in lost, line
    if cents(now) > 0:
        payments[tenant] = cents(now)

assert list(totals) == list(amounts)
assert sum(totals.values()) == FUND * 100
assert max(households.values()) == CAP * 100

promised = {
    re.search(r"Dear (\w+),", letter)[1]: cents(re.search(r"This payment +(\S+)", letter)[1])
    for letter in run("letters").split("\f")
}
assert {tenant: amount for tenant, amount in promised.items() if amount > 0} == payments

# The last round now skips the smaller half of its payments, apart from anyone's first.
smallest = sorted(payments.values())[len(payments) // 2]
case["later_rounds"][-1]["smallest_payment"] = smallest / 100
with open("case.json", "w") as file:
    json.dump(case, file)

skipped = {tenant for tenant, now in payments.items() if now < smallest and now < totals[tenant]}
_, table, sums = run("report").split("\n\n")
for line in table.splitlines()[1:]:
    tenant, _, _, _, _, now, *_ = line.split()
    assert cents(now) == (0 if tenant in skipped else payments.get(tenant, 0)), line
    assert line.endswith("too small") == (tenant in skipped), line

court = cents(re.search(r"Held for the court +(\S+)", sums)[1])
assert court == sum(payments[tenant] for tenant in skipped) > 0
assert set(re.findall(r"Dear (\w+),", run("letters"))) == set(promised) - skipped
