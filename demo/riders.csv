name,number,fare,zones,until,color,photo,badge,badge_color
Amara Okafor,402718550193,ADULT,1–3,31 Dec 2027,#0b5d8c,amara.png,,white
José Núñez-Wałęsa,402718550277,STUDENT,1–2,30 Jun 2027,#17794a,jose.png,,white
Zoë Åström,402718550341,YOUTH,1–5,14 Mar 2028,#d2570f,zoe.png,NIGHT,black
Margit Erdős,402718550468,SENIOR,1–5,31 Dec 2029,#6a3a8e,margit.png,+1 CARER,#c81e32
