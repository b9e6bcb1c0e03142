[
  {"id": "1", "text": "Low-dose aspirin halved second attacks.", "subjects": ["Myocardial Infarction"]},
  {"id": "2", "text": "Low-dose aspirin in an animal model.", "subjects": ["Unstable Angina"]},
  {"id": "3", "text": "Statins at a high dose.", "subjects": ["Coronary Disease"]}
]
