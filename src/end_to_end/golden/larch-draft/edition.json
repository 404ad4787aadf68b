{"number":1,"appeal":{"title":"Larch v Secretary of State","lines_per_page":48,"argument":["See {decision:2} and {form}."],"documents":[{"id":"decision","title":"Decision","kind":"letter","essential":true,"text":["Decision, page 1.","Decision, page 2."],"stand_in":{"seconds":0,"crashes":0,"ending":"converts"},"withdrawn":false},{"id":"form","title":"Claim form","kind":"form","essential":false,"text":["Claim form, page 1."],"stand_in":{"seconds":0,"crashes":0,"ending":"converts"},"withdrawn":false}]},"bundle":{"sections":[{"content":{"part":{"index":1},"title":"Index","pages":[["Larch v Secretary of State","INDEX","","1    Index","2    Argument","3-4  Decision (letter)","5    Claim form (form)"]]},"first":{"base":1,"suffix":0}},{"content":{"part":{"argument":1},"title":"Argument","pages":[["Larch v Secretary of State","ARGUMENT","","1. See page 4 and page 5."]]},"first":{"base":2,"suffix":0}},{"content":{"part":{"document":"decision"},"title":"Decision (letter)","pages":[["Decision, page 1."],["Decision, page 2."]]},"first":{"base":3,"suffix":0}},{"content":{"part":{"document":"form"},"title":"Claim form (form)","pages":[["Claim form, page 1."]]},"first":{"base":5,"suffix":0}}]}}