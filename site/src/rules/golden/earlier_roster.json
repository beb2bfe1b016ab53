{"volunteers":{"V-1":"","V-2":"","V-3":"","V-4":"","V-5":"","V-6":"","V-7":""},"studies":[[1,{"title":"Light","conditions":["Dark","Dim","Warm","Blue"],"rest":2,"places_per_order":2}],[2,{"title":"Noise","conditions":["Quiet","Traffic"],"rest":5,"places_per_order":1}]],"enrollments":[[{"study":1,"code":"V-1"},{"order":0,"nights":[{"date":"2027-02-20","step":0,"outcome":"completed","note":""},{"date":"2027-02-24","step":1,"outcome":"spoiled","note":"Fire alarm"}],"has_dropped_out":false}],[{"study":1,"code":"V-2"},{"order":1,"nights":[{"date":"2027-02-01","step":0,"outcome":"completed","note":""},{"date":"2027-02-05","step":1,"outcome":"completed","note":""},{"date":"2027-02-09","step":2,"outcome":"spoiled","note":""},{"date":"2027-02-13","step":3,"outcome":"spoiled","note":"Lost file"},{"date":"2027-02-20","step":2,"outcome":"completed","note":""}],"has_dropped_out":false}],[{"study":1,"code":"V-3"},{"order":2,"nights":[{"date":"2027-02-10","step":0,"outcome":"completed","note":""}],"has_dropped_out":true}],[{"study":1,"code":"V-4"},{"order":3,"nights":[],"booking":"2027-03-01","has_dropped_out":false}],[{"study":1,"code":"V-5"},{"order":0,"nights":[],"has_dropped_out":false}],[{"study":2,"code":"V-1"},{"order":0,"nights":[],"booking":"2027-03-10","has_dropped_out":false}],[{"study":2,"code":"V-6"},{"order":1,"nights":[],"booking":"2027-02-28","has_dropped_out":false}]],"next_study_id":3}
