name,proportion,order,birefringence,twins,shape,grain_mm
Magnetite,4,1,0,none,blocky,0.18
Olivine,22,1,0.036,none,blocky,0.4
Plagioclase,44,2,0.009,striped,lath,0.36
Augite,30,3,0.028,simple,irregular,0.4
