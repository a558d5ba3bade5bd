{
  "part":{"id":1,"number":"BR-1","name":"Bracket"},
  "revision":{"revision":1,"drawing":"A","reason":"New part","created_by":1,
    "created_at":"2026-12-01T09:00:00.000Z"},
  "signature":{"signed_by":3,"signed_by_name":"Walt","signed_at":"2026-12-01T13:00:00.000Z"},
  "open_lines":0,
  "lines":[
    {"status":"covered",
     "requirement":{"number":"1","description":"Bore diameter","operation":"10",
       "criterion":{"kind":"dimension","nominal":"10","plus":"0.1","minus":"0.1","unit":"mm"}},
     "operation":{"code":"10","process":"Bore","tool":"T-1","factory":"Wichita"},
     "is_carried_forward":false,
     "evidence":{"submission_id":3,"revision":1,"serial":"SN-1","reference":"IR-3",
       "measured_by":2,"measured_by_name":"Ivy","submitted_at":"2026-12-01T12:00:00.000Z",
       "reading":{"kind":"measured","values":["10"],"unit":"mm"}}},
    {"status":"covered",
     "requirement":{"number":"2","description":"No burrs","operation":"20",
       "criterion":{"kind":"attribute"}},
     "operation":{"code":"20","process":"Plate","tool":"Tank 3","factory":"Tulsa",
       "processor_id":4},
     "is_carried_forward":false,
     "evidence":{"submission_id":1,"revision":1,"serial":"SN-1","reference":"IR-1",
       "measured_by":4,"measured_by_name":"Plater","submitted_at":"2026-12-01T10:00:00.000Z",
       "reading":{"kind":"passed"}}}
  ]
}
