acetylene, 171-174, 173f
Alexandria. See Pharos
Argand, Aimé, 71-73, *72*
beacons. See seamarks
Bell Rock, xi, 88-104, *90*
  building of, 89-97, 95-101, 93f
  cost, 103
  Turner's painting of, 104, plate 3
  wrecks on, 88, 91
birds
  gannets, 201
  migration counts, 198-200, 199t
  puffins, 202, 207
buoys. See daymarks
Dalén, Gustaf, 170-175, *171*
Darling, Grace, 132-139, *134*, plate 5. See also *Forfarshire*
daymarks. See beacons
Eddystone, ix, 30-58
  Douglass's tower, 56-58
  Rudyerd's tower, 38-41, *39*
  Smeaton's tower, 42-55, 47f, plate 2
  Winstanley's tower, 30-37, *33*
Flannan Isles, 156-163, *158*
fog signals, 144-151
  bells, 144
  cannon, 145
  sirens, 147-151, 149f
foghorns. See fog signal
*Forfarshire*, 132-135
Fresnel, Augustin, 106-115, *107*. See also lenses
Fresnel lens, 108-114, 110f
Great Storm (1703), 35-37
illuminants. See oil
keepers, 118-131
  diet, 124
  families of, 126-129, *127*
  logbooks, 121, 160
  pay, 120, 122t
  in wartime, 180-184
lamps, 68-80
  Argand burner, 71-74, 73f
  candles, 34, 52
  electric, 166-169
  oil for, 75-80
  wicks, 74
lenses
  Fresnel, 108-114, 110f, 168
  mercury baths for, 116
  rotating, 112-116
lightships, 186-192, *188*
Longstone, 132, 136
oil. See lamps: oil for
Pharos (Alexandria), 3-11, *5*, plate 1
puffins, 202, *203*
sea walls, 60
seals, 204
seamarks. See daymarks
Skerryvore, 140-143, *141*
Smeaton, John, 42-55, *43*. See also Eddystone: Smeaton's tower
Stevenson family, 84-87
  Alan, 140-143
  Robert, 84-104, *85*
  Robert Louis, xii, 87
  Thomas, 86
storms, 14, 35-37, 57, 96, 133, 142, 159-161, 189, 211
tides
Trinity House, 20-27, 119, 213
  charter, 20
  light dues, 24-26, 25t
wages. See keepers: pay
wreckers, 15-18
wrecks, 12-19. See also *Forfarshire*
  on Bell Rock, 88
  on Goodwin Sands, 186
