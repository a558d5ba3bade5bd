{
  "operations": [
    {"code":"10","process":"Bore","tool":"T-1","factory":"Wichita"},
    {"code":"20","process":"Plate","tool":"Tank 3","factory":"Tulsa","processor_id":4}
  ],
  "requirements": [
    {"number":"1","description":"Bore diameter","operation":"10",
     "criterion":{"kind":"dimension","nominal":10,"plus":0.1,"minus":0.1,"unit":"mm"}},
    {"number":"2","description":"No burrs","operation":"20",
     "criterion":{"kind":"attribute"}}
  ]
}
