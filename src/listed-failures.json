[
  {"submission_id":2,"revision":1,"serial":"SN-1","reference":"IR-88",
   "measured_by":2,"measured_by_name":"Ivy","submitted_at":"(time)",
   "reading":{"kind":"measured","values":["10","10.4"],"unit":"mm"},"gauge":"G-7",
   "is_settled":true,
   "dispositions":[
     {"id":1,"revision":1,"decision":"scrap","reference":"NCR-12","reason":"Reviewed",
      "decided_by":1,"decided_by_name":"Eve","decided_at":"(time)"},
     {"id":2,"revision":1,"decision":"rework","reference":"NCR-12","reason":"Reviewed",
      "decided_by":1,"decided_by_name":"Eve","decided_at":"(time)"}]},
  {"submission_id":4,"revision":1,"serial":"SN-2","reference":"IR-88",
   "measured_by":2,"measured_by_name":"Ivy","submitted_at":"(time)",
   "reading":{"kind":"failed"},
   "is_settled":false,
   "dispositions":[]}
]
