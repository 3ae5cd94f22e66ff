id,region,occupancy,loss
Planta Talcahuano,biobio,industrial,9000000000
Torre Concepción,biobio,residential,4200000000
Viña Curicó,maule,agricultural,1500000000
Mall Talca,maule,commercial,2600000000
Edificio Ñuñoa,metropolitana,residential,800000000
Casa Constitución,maule,residential,95000001
