{"attempts":[{"pupil":"Олена","assignment":"Дроби","number":1,"pages":[{"path":"дроби 1.jpg","digest":"6b86b273ff34fce19d6b804eff5a3f5747ada4eaa22f1d49c01e52ddb7875b4b","modified":"2027-01-07T09:01:00.000Z","arrived":"2027-01-08T06:42:16.729648Z","is_copied":true,"is_withdrawn":false,"is_ignored":false,"moved_from":[]},{"path":"дроби 2.jpg","digest":"d4735e3a265e16eee03f59718b9b5d03019c07d8b6c51f90da3a666eec13ab35","modified":"2027-01-07T09:02:00.000Z","arrived":"2027-01-08T06:42:16.729648Z","is_copied":true,"is_withdrawn":true,"is_ignored":true,"moved_from":[]},{"path":"дроби 3.jpg","digest":"4e07408562bedb8b60ce05c1decfe3ad16b72230967de01f640b7e4729b49fce","modified":"2027-01-07T09:03:00.000Z","arrived":"2027-01-08T06:42:16.729648Z","is_copied":true,"is_withdrawn":false,"is_ignored":false,"moved_from":[]}],"returned":[],"announced":[],"held":{},"marked":[{"page":"d4735e3a265e16eee03f59718b9b5d03019c07d8b6c51f90da3a666eec13ab35","digest":"0b89f3ebec44a0a3919c88d73c9329b8670930dbb831b384bcf10998565c9d6d"},{"page":"4e07408562bedb8b60ce05c1decfe3ad16b72230967de01f640b7e4729b49fce","digest":"9356ca0d6f8cd76ad90de7b449d4e3110a9efc4526b67afb7c68eb05da375a8b"}],"comments":["f1048dd772e18a6277be82b2b77142fe70f47407957ebd7be7ec1641585ce258","0fb000674c789bbf0152b7775093e1002976606c8c19cf5fc020a7e7c2f004a4"],"sheets":[{"identity":"9981649 1799390539743224347","answers":"6b86b273ff34fce19d6b804eff5a3f5747ada4eaa22f1d49c01e52ddb7875b4b"},{"identity":"9981650 1799390539743722373","answers":"d4735e3a265e16eee03f59718b9b5d03019c07d8b6c51f90da3a666eec13ab35"},{"identity":"9981651 1799390539744199769","answers":"4e07408562bedb8b60ce05c1decfe3ad16b72230967de01f640b7e4729b49fce"},{"identity":"9981648 1799390539742035555"},{"identity":"9981652 1799390539748365793"},{"identity":"9981653 1799390539748365793"}],"withheld":{"Олена #1 - дроби 2.jpg":"d4735e3a265e16eee03f59718b9b5d03019c07d8b6c51f90da3a666eec13ab35","Олена #1 - дроби 3.jpg":"4e07408562bedb8b60ce05c1decfe3ad16b72230967de01f640b7e4729b49fce"},"released":["Олена #1 - дроби 3.jpg"],"waivers":[{"name":"Олена #1 - дроби 3.jpg","page":"d4735e3a265e16eee03f59718b9b5d03019c07d8b6c51f90da3a666eec13ab35","is_ignored":true},{"name":"Олена #1 notes.jpg","page":"d4735e3a265e16eee03f59718b9b5d03019c07d8b6c51f90da3a666eec13ab35","is_ignored":true},{"name":"Олена #1 notes.jpg","page":"4e07408562bedb8b60ce05c1decfe3ad16b72230967de01f640b7e4729b49fce","is_ignored":false}]}],"decisions":[{"pupil":"Олена","path":"дроби 2.jpg","digest":"d4735e3a265e16eee03f59718b9b5d03019c07d8b6c51f90da3a666eec13ab35"}],"suspects":[],"tasks":{},"worksheets":[],"earliest":{},"due_notes":[]}