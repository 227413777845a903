name,proportion,order,birefringence,twins,shape,grain_mm,color,color_across
Garnet,4,1,0,none,blocky,0.3,#f0c8c0,
Hornblende,12,2,0.023,simple,blocky,0.3,#46744a,#c5c67c
Muscovite,14,2,0.04,none,lath,0.25,,
Plagioclase,26,3,0.009,striped,blocky,0.45,,
Orthoclase,16,4,0.007,simple,blocky,0.45,#f1ebe3,
Quartz,28,4,0.009,none,irregular,0.3,,
