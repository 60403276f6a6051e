import collections, csv, sys

Entry = collections.namedtuple("Entry", "date name net vat")
out = csv.writer(sys.stdout)
rows = list(csv.reader(open("acme.csv")))
for row in rows:
    if len(row) == 4:
        print(Entry(*row).name, row[2])
out.writerows(rows)
