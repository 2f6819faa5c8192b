{"site_name":"Harrow Fen Storage","capacity":"100","power_limit":"50","losses":"8","start_date":"2027-01-15","start_time":"20:00","zone":"Europe/London","start_level":"40","title":"Capacity acceptance test","reference":"HF-COM-014","operator":"Eastern Grid Control","connection":"Harrow Fen 132 kV","author":"Maya Okafor","phone":"01632 960 214","steps":[{"id":1,"kind":"charge_to","level":"100","minutes":"","until":"","power":"","note":"Record the meter readings before starting."},{"id":2,"kind":"wait_until","level":"","minutes":"60","until":"21:00","power":"","note":"Log cell voltages and temperatures."},{"id":3,"kind":"discharge_to","level":"10","minutes":"","until":"","power":"","note":"The owner's engineer is to witness this step."},{"id":4,"kind":"rest","level":"","minutes":"30","until":"","power":"","note":""},{"id":5,"kind":"charge_to","level":"50","minutes":"","until":"","power":"25","note":""}]}