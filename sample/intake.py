import csv, sys

def amount(row):
    return float(row[-2])

for row in csv.reader(sys.stdin):
    if len(row) != 5:
        continue
    date, name, *_ = row
    print(date, name, amount(row), ",".join(row[2:]))
