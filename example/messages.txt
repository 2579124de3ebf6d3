To: ann@bank.example
Subject: Seed regeneration: 2 lots due by 2029-01-07

As of 2027-01-07, these lots of yours are due for regrowing by 2029-01-07.

Due         Lot    Accession  Species          Seeds left  Latest test         Notes
2026-10-01  B-103  GB 4502    Hordeum vulgare         640  2026-10-12 41/50    below threshold
2027-12-01  B-101  GB 4410    Hordeum vulgare       2,400  2018-03-21 183/200

A lot is due from the month in which its germination is projected below 85%.
* below threshold: the latest test fell short.

To: bo@bank.example
Subject: Seed regeneration: 3 lots due by 2029-01-07

As of 2027-01-07, these lots of yours are due for regrowing by 2029-01-07.

Due         Lot    Accession  Species         Seeds left  Latest test        Notes
2026-10-01  O-301  GB 9120    Allium cepa            320  2024-06-04 89/100  default slope (no decline)
2027-01-01  L-202  GB 7031    Lactuca sativa         950  -                  never tested
2028-06-01  L-201  GB 7023    Lactuca sativa       1,800  2023-05-08 91/100  default slope (too few tests)

A lot is due from the month in which its germination is projected below 85%.
* never tested: there's nothing to project from.
* default slope (too few tests): projected at the species' usual decline.
* default slope (no decline): its tests are level or rising.

