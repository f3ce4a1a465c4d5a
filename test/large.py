#!/usr/bin/env python3
# Runs a case far larger than any building through both commands, and checks the printed figures.
import collections, datetime, json, os, random, re, subprocess, time

APARTMENTS = int(os.environ.get("APARTMENTS", 1000))
LATER_ROUNDS = int(os.environ.get("LATER_ROUNDS", 3))
TENANTS = 10 * APARTMENTS
FUND, MINIMUM, CAP = 5000 * TENANTS, 1500, 16000
rng = random.Random(1)


def span(longest):
    first = datetime.date(2015, 1, 1) + datetime.timedelta(rng.randrange(3650))
    return {"from": str(first), "to": str(first + datetime.timedelta(rng.randrange(longest)))}


def outage(apartments):
    return {"apartments": apartments, "condition": rng.choice(["no_heat", "no_water"]), **span(60)}


def draw_claims(apartments):
    return [
        {
            "id": f"C{n}",
            "tenant": f"T{n}",
            "household": f"H{n // 3}",
            "contested": n % 17 == 0,
            "tenancies": [{"apartment": apartments[n // 10], **span(1500)}],
            "expenses": [
                {"receipt": f"R{n // 2}", "amount": n // 2 % 900, "description": "Heater"}
            ],
        }
        for n in range(TENANTS)
    ]


# Every seventh claim is filed twice.
def draw_case(apartments, claims):
    return {
        "title": "Large",
        "plan": {
            "fund": FUND,
            "minimum_award": MINIMUM,
            "household_cap": CAP,
            "from": "2015-01-01",
            "to": "2024-12-31",
            "points_per_month": {"no_heat": 10, "no_water": 8, "no_heat_or_water": 15},
        },
        "outages": [outage(apartments) for _ in range(20)]
        + [outage([name]) for name in apartments for _ in range(20)],
        "claims": claims + [{**claim, "id": claim["id"] + "b"} for claim in claims[::7]],
    }


# Every contested claim is decided in some later round, and two thirds of them are rejected.
def with_later_rounds(case):
    rounds = [{"upheld": [], "rejected": []} for _ in range(LATER_ROUNDS)]
    for claim in case["claims"]:
        if claim["contested"]:
            decisions = rounds[rng.randrange(LATER_ROUNDS)]
            decisions[rng.choice(["upheld", "rejected", "rejected"])].append(claim["id"])
    return {**case, "later_rounds": rounds}


def run(case, *arguments):
    with open("case.json", "w") as file:
        json.dump(case, file)
    start = time.time()
    output = subprocess.run(
        [os.environ["PROGRAM"], *arguments, "case.json"], check=True, stdout=subprocess.PIPE
    ).stdout
    print(f"{' '.join(arguments)}: {time.time() - start:.1f} s")
    return output.decode()


def cents(dollars):
    return int(re.sub(r"\D", "", dollars))


def rows_in(report):
    return report.split("\n\n")[1].splitlines()[1:]


# The amount that `pattern` finds in each tenant's letter.
def amounts_in(letters, pattern):
    return {
        re.search(r"Dear (\w+),", letter)[1]: cents(re.search(pattern, letter)[1])
        for letter in letters.split("\f")
    }


# Returns each tenant's total.
def check_round_1(case, report):
    totals, households = {}, collections.Counter()
    for row in rows_in(report):
        tenant, household, _, _, award, held_back, *_ = row.split()
        assert cents(award if int(tenant[1:]) % 17 == 0 else held_back) == 0, row
        totals[tenant] = cents(award) + cents(held_back)
        households[household] += totals[tenant]

    assert len(totals) == TENANTS
    assert sum(totals.values()) == FUND * 100
    assert min(totals.values()) == MINIMUM * 100
    assert max(households.values()) == CAP * 100
    assert amounts_in(run(case, "letters"), r"(\$[\d,]+\.\d\d)") == totals
    return totals


# Names such as T12 and T21 have the same digits, so nearly every tenant looks like another.
def check_look_alikes(claims, report):
    anagrams = collections.defaultdict(list)
    for claim in claims:
        anagrams["".join(sorted(claim["tenant"]))].append(f'"{claim["tenant"]}"')

    assert [line for line in report.splitlines() if "look alike" in line] == [
        f"- These tenants look alike, but were counted separately: {', '.join(names)}."
        for names in anagrams.values()
        if len(names) > 1
    ]


def is_split(members):
    stays = [claim["tenancies"][0] for claim in members]
    return any(
        one["apartment"] != other["apartment"]
        and max(one["from"], other["from"]) <= min(one["to"], other["to"])
        for one in stays
        for other in stays
    )


# A household's three tenants are in two apartments if their numbers cross a multiple of ten.
def check_split_households(claims, report):
    split = {claims[n]["household"] for n in range(0, TENANTS, 3) if is_split(claims[n : n + 3])}
    assert re.findall(r"Household (\w+) shares one cap", report) == sorted(split) != []


# `payments` has just the tenants who are paid in the round, and `readers` those who get a letter.
LastRound = collections.namedtuple("LastRound", ["totals", "payments", "readers"])


def check_last_round(case, first_totals):
    rejected = {claim_id for each in case["later_rounds"] for claim_id in each["rejected"]}
    lost = {claim["tenant"] for claim in case["claims"] if claim["id"] in rejected}
    totals, payments, households = {}, {}, collections.Counter()
    for row in rows_in(run(case, "report")):
        tenant, household, _, _, before, now, held_back, *_ = row.split()
        assert cents(held_back) == 0, row
        totals[tenant] = cents(before) + cents(now)
        households[household] += totals[tenant]
        assert totals[tenant] >= first_totals[tenant] or tenant in lost, row
        if cents(now) > 0:
            payments[tenant] = cents(now)

    assert list(totals) == list(first_totals)
    assert sum(totals.values()) == FUND * 100
    assert max(households.values()) == CAP * 100

    promised = amounts_in(run(case, "letters"), r"This payment +(\S+)")
    assert {tenant: amount for tenant, amount in promised.items() if amount > 0} == payments
    return LastRound(totals, payments, set(promised))


# Has the last round skip the smaller half of its payments, apart from anyone's first.
def check_skipping(case, unskipped):
    totals, payments, readers = unskipped
    smallest = sorted(payments.values())[len(payments) // 2]
    *earlier, last = case["later_rounds"]
    skipping = {**case, "later_rounds": [*earlier, {**last, "smallest_payment": smallest / 100}]}
    skipped = {tenant for tenant, now in payments.items() if now < min(smallest, totals[tenant])}

    report = run(skipping, "report")
    for row in rows_in(report):
        tenant, _, _, _, _, now, *_ = row.split()
        assert cents(now) == (0 if tenant in skipped else payments.get(tenant, 0)), row
        assert row.endswith("too small") == (tenant in skipped), row

    _, _, sums = report.split("\n\n")
    court = cents(re.search(r"Held for the court +(\S+)", sums)[1])
    assert court == sum(payments[tenant] for tenant in skipped) > 0
    assert set(re.findall(r"Dear (\w+),", run(skipping, "letters"))) == readers - skipped


def main():
    apartments = [f"A{n}" for n in range(APARTMENTS)]
    claims = draw_claims(apartments)
    case = draw_case(apartments, claims)
    report = run(case, "report")
    totals = check_round_1(case, report)
    check_look_alikes(claims, report)
    check_split_households(claims, report)

    decided = with_later_rounds(case)
    assert run(decided, "report", "--round", "1") == report
    check_skipping(decided, check_last_round(decided, totals))


main()
