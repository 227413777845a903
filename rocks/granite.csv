name,proportion,order,birefringence,twins,shape,grain_mm
Garnet,5,1,0,none,blocky,0.45
Hornblende,10,2,0.021,simple,blocky,0.4
Muscovite,12,2,0.04,none,lath,0.3
Plagioclase,28,3,0.008,striped,blocky,0.6
Orthoclase,17,4,0.006,simple,blocky,0.6
Quartz,28,5,0.009,none,irregular,0.4
