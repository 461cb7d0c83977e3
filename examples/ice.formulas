# Cold valleys beside a large area of rain.
valley = elevation < smooth(elevation, 10 km) - 20
cold = temperature <= 0

showers = patches(rain >= 2)
rain_area = large(showers, 300 km2)

ice = cold and valley and spread(rain_area, 15 km)

need 75% valid
warn "Freezing rain" where ice covers 15%
