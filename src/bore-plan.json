{
  "operations": [{"code":"10","process":"Bore","tool":"T-1","factory":"Wichita"}],
  "requirements": [
    {"number":"1","description":"Bore diameter","operation":"10",
     "criterion":{"kind":"dimension","nominal":10,"plus":0.1,"minus":0.1,"unit":"mm"}}
  ]
}
