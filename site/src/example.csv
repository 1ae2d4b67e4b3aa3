Title,Number,Institution,City,Set,Form,Material,Height cm,Width cm,Depth cm,Weight kg,Value,Release date
Plaque: Oba with attendants,TM 98.115,Thameside Museum,London,Palace pillar plaques,plaque,brass,49,38,8,17,1400000,2027-03-01
Plaque: Warrior chief,TM 98.116,Thameside Museum,London,Palace pillar plaques,plaque,brass,47,36,7.5,15.2,1100000,2027-03-01
Plaque: Portuguese trader,TM 98.117,Thameside Museum,London,Palace pillar plaques,plaque,brass,46,34,6,12.4,850000,2027-03-01
Plaque: Mudfish,HC 1904.7,Harcourt College,London,Palace pillar plaques,plaque,brass,43,20,5,6.1,420000,2027-04-12
Hip pendant of a leopard's face,HC 1904.12,Harcourt College,London,,pendant,brass,19,11,6,0.9,160000,2027-04-12
Horn player,TM 49.46,Thameside Museum,London,,figure,brass,62,24,18,13.5,1050000,2027-03-22
Male leopard,TM 24.1,Thameside Museum,London,Pair of leopards,animal,ivory,47,82,16,21,3200000,2027-09-06
Female leopard,TM 24.2,Thameside Museum,London,Pair of leopards,animal,ivory,46,80,16,20,3000000,2027-09-06
Ceremonial sword (eben),HC 1911.3,Harcourt College,London,,staff,iron,104,24,9,2.2,140000,2027-08-16
Plaque of a drummer (upper half),TM 13.9,Thameside Museum,London,Plaque of a drummer,plaque,brass,24,37,7,7.4,380000,2027-08-30
Plaque of a drummer (lower half),III 8207,Museum am Spreeufer,Berlin,Plaque of a drummer,plaque,brass,23,37,7,7.1,340000,2027-05-03
Commemorative head of an Oba,III 8170,Museum am Spreeufer,Berlin,Ancestral altar,head,brass,52,34,33,38,2100000,2027-05-03
Carved altar tusk,III 7761,Museum am Spreeufer,Berlin,Ancestral altar,tusk,ivory,44,176,14,27,1250000,2027-06-14
Altar bell,III 8079,Museum am Spreeufer,Berlin,Ancestral altar,bell,brass,23,12,11,1.8,60000,2027-05-03
Rattle staff (ukhurhe),III 8312,Museum am Spreeufer,Berlin,Ancestral altar,staff,wood,126,8,8,1.9,85000,2027-05-03
Cockerel,III 7616,Museum am Spreeufer,Berlin,,bird,brass,51,44,18,16,1700000,2027-11-01
Plaque: Leopard hunt,III 8208,Museum am Spreeufer,Berlin,,plaque,brass,54,39,7,18.5,1500000,2027-11-01
Plaque: Palace gate,III 8377,Museum am Spreeufer,Berlin,,plaque,brass,53,37,8,17.6,1450000,2027-11-22
Carved palace door,III 9020,Museum am Spreeufer,Berlin,,other,wood,208,96,9,64,480000,2027-11-22
Terracotta head,RM 1163-2,Rijnoever Museum,Leiden,,head,terracotta,24,17,18,3.6,240000,2027-04-26
Coral bead crown,RM 1163-8,Rijnoever Museum,Leiden,,other,beads,18,21,20,1.1,310000,2027-04-26
Court official,RM 1164-1,Rijnoever Museum,Leiden,,figure,brass,58,19,17,11,900000,2027-05-17
Pendant mask,1972.323,Back Bay Museum of Art,Boston,,pendant,ivory,24,13,7,0.7,3600000,2027-07-19
Plaque: Two musicians,1972.331,Back Bay Museum of Art,Boston,,plaque,brass,45,35,7,13.8,950000,2027-07-05
Head of a Queen Mother,1972.340,Back Bay Museum of Art,Boston,,head,brass,41,16,18,5.4,6500000,2027-07-19
Left armlet,1991.17a,Back Bay Museum of Art,Boston,Pair of armlets,other,ivory,13,10,10,0.3,180000,2027-10-04
Right armlet,1991.17b,Back Bay Museum of Art,Boston,Pair of armlets,other,ivory,13,10,10,0.3,,2027-10-04
