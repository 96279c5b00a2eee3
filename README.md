# Room for One Sofa
A terminal game about a motorbike courier, whose pile of cargo decides which ways through the city are open.
