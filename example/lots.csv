lot,accession,species,curator,seeds_remaining
B-101,GB 4410,Hordeum vulgare,ann@bank.example,2400
B-102,GB 4411,Hordeum vulgare,ann@bank.example,5100
B-103,GB 4502,Hordeum vulgare,ann@bank.example,640
L-201,GB 7023,Lactuca sativa,bo@bank.example,1800
L-202,GB 7031,Lactuca sativa,bo@bank.example,950
O-301,GB 9120,Allium cepa,bo@bank.example,320
