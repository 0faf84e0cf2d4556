// The page's state: the region, and the oval's place in it.
import ./world/region { invent_region }

pub var region = invent_region(1)
