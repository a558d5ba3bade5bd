{
  "part":{"id":1,"number":"BR-1","name":"Bracket"},
  "revision":{"revision":2,"drawing":"BR-1 issue 2","reason":"ECO 2","created_by":1,
    "created_at":"(time)"},
  "signature":{"signed_by":3,"signed_by_name":"Walt","signed_at":"(time)"},
  "open_lines":0,
  "lines":[
    {"status":"covered",
     "requirement":{"number":"1","description":"Bore diameter","operation":"10",
       "criterion":{"kind":"dimension","nominal":"25.4","plus":"0.05","minus":"0.05","unit":"mm"}},
     "operation":{"code":"10","process":"Mill","tool":"T-1","factory":"Wichita"},
     "is_carried_forward":true,
     "evidence":{"submission_id":1,"revision":1,"serial":"SN-1","reference":"IR-88",
       "measured_by":2,"measured_by_name":"Ivy","submitted_at":"(time)",
       "reading":{"kind":"measured","values":["25.4"],"unit":"mm"},"gauge":"G-7"}},
    {"status":"covered",
     "requirement":{"number":"2","description":"No burrs","operation":"10",
       "criterion":{"kind":"attribute"}},
     "operation":{"code":"10","process":"Mill","tool":"T-1","factory":"Wichita"},
     "is_carried_forward":true,
     "evidence":{"submission_id":1,"revision":1,"serial":"SN-1","reference":"IR-88",
       "measured_by":2,"measured_by_name":"Ivy","submitted_at":"(time)",
       "reading":{"kind":"passed"}}},
    {"status":"covered",
     "requirement":{"number":"3","description":"Coating thickness","operation":"20",
       "criterion":{"kind":"limits","min":"18","max":"25","unit":"um"}},
     "operation":{"code":"20","process":"Anodize","tool":"Tank 3","factory":"Dallas",
       "processor_id":4},
     "is_carried_forward":false,
     "evidence":{"submission_id":2,"revision":2,"serial":"SN-2","reference":"IR-88",
       "measured_by":4,"measured_by_name":"Plater","submitted_at":"(time)",
       "reading":{"kind":"measured","values":["21"],"unit":"um"},"gauge":"G-7"}}
  ]
}
