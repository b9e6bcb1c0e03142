Heart Diseases
  Heart Arrest
  Myocardial Ischemia
    Angina Pectoris
      Unstable Angina
    Coronary Disease
    Myocardial Infarction
Necrosis
  Myocardial Infarction
    Cardiogenic Shock
