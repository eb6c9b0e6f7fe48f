#!/bin/sh
# Runs the built program, $PROGRAM, on a very large ranch, and on the largest numbers that it takes.
set -eu

python3 - <<'PYTHON'
import datetime
import random

random.seed(1)
first = datetime.date(2020, 1, 1)
dates = [first + datetime.timedelta(days) for days in range(3653)]

with open("rain", "w") as rain:
    print("date,mm", *(f"{date},{random.randrange(60)}" for date in dates[::9]), sep="\n", file=rain)

# Ten years of 500 pastures and 100 herds, with about 18,000 entries.
with open("large", "w") as book:
    print(f"season {first} to {dates[-1]}", file=book)
    for at in range(500):
        print(f"pasture p{at} {50 + at} ha 1500 kg/ha rest 30", file=book)
    for at in range(100):
        print(f"herd h{at} in p{at} 200 cows 100 calves", file=book)

    open_gates = set()
    for date in dates:
        herd, host, gate = random.randrange(100), random.randrange(100), random.randrange(499)
        late = date + datetime.timedelta(random.randrange(20))
        print(f"{date} move h{herd} to p{random.randrange(500)} entered {late}", file=book)
        print(f"{date} {'close' if gate in open_gates else 'open'} p{gate} p{gate + 1}", file=book)
        open_gates ^= {gate}
        print(f"{date} split draft from h{herd} 1 cow", file=book)
        print(f"{date} move draft to p{gate}", file=book)
        print(f"{date} mix draft into h{host}", file=book)

with open("extreme", "w") as book:
    print(f"season {first} to {dates[-1]}", file=book)
    print("pasture vast 1000000 ha 50000 kg/ha rest 1000 owed 1000 grazed 1000000", file=book)
    print("pasture tiny 0.1 ha 0 kg/ha rest 1000", file=book)
    for at in range(100):
        print(f"herd h{at} in tiny 10000000 cows 10000000 bulls", file=book)
    print(f"{first} open vast tiny", file=book)

# Ten years in which every kind of stock entry is made each day, with the largest counts.
with open("trading", "w") as book:
    print(f"season {first} to {dates[-1]}", file=book)
    print("pasture vast 1000000 ha 50000 kg/ha rest 1000", file=book)
    print("pasture tiny 0.1 ha 0 kg/ha rest 1000", file=book)
    print("herd home in tiny 1 cow", file=book)
    for date in dates:
        print(f"{date} born home 10000000 calves", file=book)
        print(f"{date} reclass home 10000000 calves as bulls", file=book)
        print(f"{date} bought draft in vast 10000000 steers", file=book)
        print(f"{date} bought draft 10000000 steers", file=book)
        print(f"{date} sold draft 10000000 steers", file=book)
        print(f"{date} died draft 10000000 steers", file=book)

# Each of 500 herds prefers all of 500 pastures, and has to pass over those that are taken.
with open("choosy", "w") as book:
    print(f"season {first} to {first}", file=book)
    print("pasture bare 1 ha 0 kg/ha rest 30", file=book)
    for at in range(500):
        print(f"pasture p{at} {100 + at} ha 1500 kg/ha rest 30", file=book)
    for at in range(500):
        print(f"herd h{at} in bare {600 - at} cows", file=book)
        print(f"prefer h{at} bare", *(f"p{choice}" for choice in range(500)), file=book)

# One day has 100,000 different purchases, and then each of them again, entered late.
with open("doubled", "w") as book:
    print(f"season {first} to {first}", file=book)
    print("pasture vast 1000000 ha 50000 kg/ha rest 1000", file=book)
    print("herd home in vast 1 cow", file=book)
    for entered in dates[:2]:
        for count in range(1, 100_001):
            print(f"{first} bought home {count} cows entered {entered}", file=book)

with open("daily_rain", "w") as rain:
    print("date,mm", *(f"{date},1" for date in dates), sep="\n", file=rain)
PYTHON

"$PROGRAM" large rain > out
grep -qx 'Cattle: 20,000 cows, 10,000 calves' out

"$PROGRAM" extreme rain > out
grep -qx 'Cattle: 1,000,000,000 cows, 1,000,000,000 bulls' out
grep -Eq '^ +new +hard +81365997 +0 +2000 +in use, through a gate$' out

"$PROGRAM" trading rain | tr -s ' ' > out
grep -qx 'Cattle: 1 cow, 36,530,000,000 bulls' out
grep -qx 'steers 0 0 73060000000 36530000000 36530000000 0 0 0 0' out
grep -qx 'calves 0 36530000000 0 0 0 0 36530000000 0 0' out
grep -q '^total 1 .* 36530000001 36530000001$' out

"$PROGRAM" choosy rain | tr -s ' ' > out
test "$(grep -Ecx 'h([0-9]+) old bare [0-9]+ cows move to p\1' out)" = 500
awk '$2 == "old" { old = $NF } $1 == "new" && /move to/ && $NF == old' out | wc -l | grep -qx 500

"$PROGRAM" doubled daily_rain > out
grep -qx 'As of the end of 2020-01-01; last rain reading 2020-01-01; 3652 outside the season' out
test "$(grep -c 'both are counted$' out)" = 100000
tail -n 1 out | grep -qx 'line 200003: repeats line 100003, and both are counted'
