name,proportion,order,birefringence,twins,shape,grain_mm,color,color_across
Magnetite,4,1,0,none,blocky,0.18,#000000,
Olivine,22,1,0.036,none,blocky,0.4,#f1f4e0,
Plagioclase,44,2,0.009,striped,lath,0.36,,
Augite,30,3,0.028,simple,irregular,0.4,#d6d8ba,#ddd2b8
