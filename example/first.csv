id,region,occupancy,loss
house,maule,residential,200
mill,biobio,industrial,800
