id,region,occupancy,sum_insured,loss
house,maule,residential,100,60
shop,maule,commercial,400,200
mill,biobio,industrial,2000,1000
