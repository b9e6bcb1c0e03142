// Does low-dose aspirin prevent heart attacks? Animal studies aren't wanted.
([Myocardial Ischemia]+ OR [Heart Arrest])
AND (aspirin OR "acetylsalicylic acid")
AND low NEAR/3 dose
NOT ("animal model" OR knockout NEAR/8 mice)
