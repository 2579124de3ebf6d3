species,default_slope,temperature,moisture,cw
Hordeum vulgare,0.02,-18,5,5.9
Lactuca sativa,0.06,-18,5,4.2
Allium cepa,0.08,-18,5,
