name,proportion,order,birefringence,twins,shape,grain_mm
Magnetite,4,1,0,none,blocky,0.22
Olivine,20,1,0.036,none,blocky,0.55
Plagioclase,46,2,0.009,striped,lath,0.42
Augite,30,3,0.025,simple,irregular,0.7
