county,under 18,18 to 64,65 to 84,85 and over
Alder,5210!,14880!,3120!,410!
Birch,840,2310,655,71
Cedar,96,301,88,3
Dunes,2,41,17,0
Elk Flat,28,115,46,9
