#!/usr/bin/env python3
# Runs a case far larger than any building through both commands, and checks the printed figures.
import collections, datetime, json, os, random, re, subprocess, time

APARTMENTS = int(os.environ.get("APARTMENTS", 1000))
TENANTS = 10 * APARTMENTS
FUND, MINIMUM, CAP = 5000 * TENANTS, 1500, 16000
rng = random.Random(1)


def span(longest):
    first = datetime.date(2015, 1, 1) + datetime.timedelta(rng.randrange(3650))
    return {"from": str(first), "to": str(first + datetime.timedelta(rng.randrange(longest)))}


def outage(apartments):
    return {"apartments": apartments, "condition": rng.choice(["no_heat", "no_water"]), **span(60)}


def cents(dollars):
    return int(re.sub(r"\D", "", dollars))


def run(command):
    start = time.time()
    output = subprocess.run(
        [os.environ["PROGRAM"], command, "case.json"], check=True, stdout=subprocess.PIPE
    ).stdout
    print(f"{command}: {time.time() - start:.1f} s")
    return output.decode()


apartments = [f"A{n}" for n in range(APARTMENTS)]
claims = [
    {
        "id": f"C{n}",
        "tenant": f"T{n}",
        "household": f"H{n // 3}",
        "contested": n % 17 == 0,
        "tenancies": [{"apartment": apartments[n // 10], **span(1500)}],
        "expenses": [{"receipt": f"R{n // 2}", "amount": n // 2 % 900, "description": "Heater"}],
    }
    for n in range(TENANTS)
]
case = {
    "title": "Large",
    "plan": {
        "fund": FUND,
        "minimum_award": MINIMUM,
        "household_cap": CAP,
        "from": "2015-01-01",
        "to": "2024-12-31",
        "points_per_month": {"no_heat": 10, "no_water": 8, "no_heat_or_water": 15},
    },
    "outages": [outage(apartments) for _ in range(20)]
    + [outage([name]) for name in apartments for _ in range(20)],
    "claims": claims + [{**claim, "id": claim["id"] + "b"} for claim in claims[::7]],
}
with open("case.json", "w") as file:
    json.dump(case, file)

amounts, households = {}, collections.Counter()
report = run("report")
for line in report.split("\n\n")[1].splitlines()[1:]:
    tenant, household, _, _, award, held_back, *notes = line.replace(",", "").split()
    assert cents(award if int(tenant[1:]) % 17 == 0 else held_back) == 0, line
    amounts[tenant] = cents(award) + cents(held_back)
    households[household] += amounts[tenant]

assert len(amounts) == TENANTS
assert sum(amounts.values()) == FUND * 100
assert min(amounts.values()) == MINIMUM * 100
assert max(households.values()) == CAP * 100

promised = {
    re.search(r"Dear (\w+),", letter)[1]: cents(re.search(r"\$[\d,]+\.\d\d", letter)[0])
    for letter in run("letters").split("\f")
}
assert promised == amounts

# Names such as T12 and T21 have the same digits, so nearly every tenant looks like another.
anagrams = collections.defaultdict(list)
for claim in claims:
    anagrams["".join(sorted(claim["tenant"]))].append(f'"{claim["tenant"]}"')

assert [line for line in report.splitlines() if "look alike" in line] == [
    f"- These tenants look alike, but were counted separately: {', '.join(names)}."
    for names in anagrams.values()
    if len(names) > 1
]
