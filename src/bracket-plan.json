{
  "operations": [
    {"code":"10","process":"Mill","tool":"T-1","factory":"Wichita"},
    {"code":"20","process":"Anodize","tool":"Tank 3","factory":"Tulsa","processor_id":4}
  ],
  "requirements": [
    {"number":"1","description":"Bore diameter","operation":"10",
     "criterion":{"kind":"dimension","nominal":25.4,"plus":0.05,"minus":0.05,"unit":"mm"}},
    {"number":"2","description":"No burrs","operation":"10",
     "criterion":{"kind":"attribute"}},
    {"number":"3","description":"Coating thickness","operation":"20",
     "criterion":{"kind":"limits","min":18,"max":25,"unit":"um"}}
  ]
}
