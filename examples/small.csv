name,length_cm,temperament,diet,fins,zone,salinity,min_temp_c,max_temp_c,min_ph,max_ph,min_dgh,max_dgh
Glimmerfin,3,timid,omnivore,short,middle,fresh,22,26,5.5,7,2,10
Sunskipper,4,peaceful,omnivore,long,top,fresh,23,28,6.5,8,6,18
Whiskerling,6,peaceful,omnivore,short,bottom,fresh,21,27,6,7.5,2,15
Tigerjib,7,nippy,omnivore,short,middle,fresh,23,27,6,7.5,4,12
Barkrasper,16,territorial,herbivore,short,bottom,fresh,23,29,6,8,4,18
Gulpmaw,45,aggressive,predator,short,bottom,fresh,27,30,6,7.5,4,15
Stoneclinger,7,timid,herbivore,short,bottom,fresh,18,24,6.5,7.5,8,15
Coralsprite,6,peaceful,omnivore,short,middle,marine,24,27,8.1,8.4,25,35
