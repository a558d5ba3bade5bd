{
  "part":{"id":1,"number":"---","name":"Bushing"},
  "revision":{"revision":1,"drawing":"A","reason":"New part","created_by":1,
    "created_at":"2027-01-04T09:00:00.000Z"},
  "signature":{"signed_by":3,"signed_by_name":"(blank)","signed_at":"2027-01-04T15:00:00.000Z"},
  "open_lines":0,
  "lines":[
    {"status":"covered",
     "requirement":{"number":"1","description":"Bore 1","operation":"10",
       "criterion":{"kind":"dimension","nominal":"10","plus":"0.1","minus":"0.1","unit":"mm"}},
     "operation":{"code":"10","process":"Bore","tool":"T-1","factory":"Wichita"},
     "is_carried_forward":false,
     "evidence":{"submission_id":4,"revision":1,"serial":"SN-1","reference":"IR-4",
       "measured_by":2,"measured_by_name":"Ivy","submitted_at":"2027-01-04T14:00:00.000Z",
       "reading":{"kind":"measured","values":["10"],"unit":"mm"}},
     "failures":[{"submission_id":2,"revision":1,"serial":"SN-1","reference":"IR-2",
       "measured_by":2,"measured_by_name":"Ivy","submitted_at":"2027-01-04T11:00:00.000Z",
       "reading":{"kind":"measured","values":["10.4"],"unit":"mm"},"is_settled":true,
       "dispositions":[{"id":1,"revision":1,"decision":"scrap","reference":"NCR-1","reason":"Oversize",
         "decided_by":1,"decided_by_name":"Eve","decided_at":"2027-01-04T12:00:00.000Z"}]}]},
    {"status":"covered",
     "requirement":{"number":"2","description":"Bore 2","operation":"10",
       "criterion":{"kind":"dimension","nominal":"10","plus":"0.1","minus":"0.1","unit":"mm"}},
     "operation":{"code":"10","process":"Bore","tool":"T-1","factory":"Wichita"},
     "is_carried_forward":false,
     "evidence":{"submission_id":1,"revision":1,"serial":"---","reference":"IR-1",
       "measured_by":2,"measured_by_name":"Ivy","submitted_at":"2027-01-04T10:00:00.000Z",
       "reading":{"kind":"measured","values":["10"],"unit":"mm"}}}
  ]
}
