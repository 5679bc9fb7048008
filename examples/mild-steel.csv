speed,power,outcome,note
1500,1000,clean,
1500,1400,clean,
1500,1800,clean,
1500,2200,burned,
1500,2600,burned,
2000,1000,burred,
2000,1400,clean,
2000,1800,clean,
2000,2200,clean,
2000,2600,burned,
2000,3000,burned,
2000,3400,burned,
2500,1000,unfinished,
2500,1400,burred,
2500,1800,clean,
2500,2200,clean,
2500,2600,burned,
2500,3000,burned,
2500,3400,burned,
3000,1000,unfinished,
3000,1400,unfinished,
3000,1800,clean,
3000,2200,clean,
3000,2600,clean,
3000,3000,burned,
3000,3400,burned,
3500,1000,unfinished,
3500,1400,unfinished,
3500,1800,burred,
3500,2200,clean,
3500,2600,clean,
3500,3000,burned,
3500,3400,burned,
4000,1000,unfinished,
4000,1400,unfinished,
4000,1800,unfinished,
4000,2200,clean,
4000,2600,clean,
4000,3000,burred,
4000,3400,burred,
4500,1800,unfinished,
4500,2200,unfinished,
4500,2600,burred,
4500,3000,burred,
4500,3400,burred,
5000,2200,unfinished,
5000,2600,burred,
5000,3000,burred,
5000,3400,burred,
3250,2000,clean,
3750,2400,clean,
4250,2800,clean,
3800,2700,clean,
2250,1600,clean,
2750,2400,clean,
4200,2450,clean,
4250,2800,burred,second try near the edge of the sheet
