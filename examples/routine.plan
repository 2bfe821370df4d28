# A keeper's daily routine for a new 100-liter tank. The rate constants are only an illustration.
volume = 100            # liters
duration = 56d
report_every = 4d
tolerance = 1e-6        # mg of nitrogen that may go unaccounted for

start.ammonia = 2       # mg N/L
start.nitrate = 1
start.aob = 0.008       # mg N in the bacteria that eat ammonia
start.nob = 0.005       # mg N in the bacteria that eat nitrite

fresh.ammonia = 0.1     # the tap water, in mg N/L
fresh.nitrate = 1

aob.max_growth = 0.8    # per day
aob.half_saturation = 1 # mg N/L
aob.yield = 0.02
aob.decay = 0.05        # per day

nob.max_growth = 0.6
nob.half_saturation = 1.3
nob.yield = 0.01
nob.decay = 0.04

change 50% at 1d every 1d if nitrite > 5
dose 2 at 0d every 1d if ammonia < 0.25
ready after 2 at 1d every 1d if ammonia < 0.25 and nitrite < 0.25
