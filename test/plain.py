"""The rules of NOTES.md and the energy balance, a pixel at a time, for audit.py.

Unlike src/plain.tests, it also works out for itself what follows from the weather.
"""
import datetime
import math
from array import array

KARMAN, GRAVITY, SIGMA = 0.41, 9.81, 5.670374e-8
MISSING, CLOUD, WATER, LUSH, BARE, OTHER_LAND = range(6)


def f32(number):
    return array("f", [number])[0]


def clamp(number, low, high):
    return min(max(number, low), high)


CROP_GREENNESS = f32(0.3)


def classify(pixels, air):
    """Returns a byte for each pixel. The limits are rounded as the grids' numbers are."""
    dark, dim, pale, leafy, bright, lush = map(f32, (0.1, 0.12, 0.3, 0.4, 0.45, 0.65))
    air = f32(air)
    return bytes(
        MISSING if not (150 <= t < 400 and -1 <= g <= 1 and 0 <= r <= 1)
        else CLOUD if r >= bright or t <= air - 15 or (r >= pale and t <= air)
        else CLOUD if g >= leafy and r < dark
        else WATER if g < 0 or (g < dark and r < dark)
        else LUSH if g >= lush and r >= dim
        else BARE if g <= 0.25 and r >= dim
        else OTHER_LAND
        for t, g, r in pixels
    )


def cover(greenness):
    return clamp((greenness - 0.15) / 0.7, 0, 1)


def psi_momentum(zeta):
    x = (1 - 16 * zeta) ** 0.25
    return 2 * math.log((1 + x) / 2) + math.log((1 + x * x) / 2) - 2 * math.atan(x) + math.pi / 2


def psi_heat(zeta):
    return 2 * math.log((1 + math.sqrt(1 - 16 * zeta)) / 2)


def longwave_loss(weather):
    """In MJ/m² over the day, by FAO-56."""
    day, latitude = weather["day"], math.radians(weather["latitude"])
    season = 2 * math.pi * datetime.date.fromisoformat(weather["date"]).timetuple().tm_yday / 365
    tilt = 0.409 * math.sin(season - 1.39)
    sunset = math.acos(clamp(-math.tan(latitude) * math.tan(tilt), -1, 1))
    exposure = sunset * math.sin(latitude) * math.sin(tilt)
    exposure += math.cos(latitude) * math.cos(tilt) * math.sin(sunset)
    above = 24 * 60 / math.pi * 0.082 * (1 + 0.033 * math.cos(season)) * exposure
    clearness = day["sunlight_mj_m2"] / ((0.75 + 2e-5 * weather["elevation_m"]) * above)
    radiated = SIGMA * 0.0864 * sum((day[end] + 273.15) ** 4 for end in ("min_c", "max_c")) / 2
    humidity = 0.34 - 0.14 * math.sqrt(weather["vapor_pressure_kpa"])
    return radiated * humidity * (1.35 * clamp(clearness, 0.3, 1) - 0.35)


class Model:
    """A pixel is its temperature, greenness and reflectance. Water is in millimeters."""

    STEPS = 4096

    def __init__(self, weather, wet, dry):
        overpass, air = weather["overpass"], weather["overpass"]["air_c"] + 273.15
        pressure = 101_300 * (1 - 0.0065 * weather["elevation_m"] / 293) ** 5.26
        self.capacity = 1013 * pressure / (1.01 * air * 287)
        self.wind = max(overpass["wind_m_s"], 0.5) * math.log(200 / 0.0148) / math.log(2 / 0.0148)
        self.sky = 1.24 * (10 * weather["vapor_pressure_kpa"] / air) ** (1 / 7) * SIGMA * air**4
        self.sun, self.daily_sun = overpass["sunlight_w_m2"], weather["day"]["sunlight_mj_m2"]
        self.loss = longwave_loss(weather)
        self.wet, self.dry = wet, dry

        low, high = 0, 1000
        while high - low > 1e-9:
            self.slope = (low + high) / 2
            if self.heat(dry[0], cover(dry[1])) < self.available(*dry):
                low = self.slope
            else:
                high = self.slope

        # Settling the air over every crop would take too long, so its need is looked up.
        self.watered = []
        for step in range(self.STEPS + 1):
            leaves = step / self.STEPS
            leafiness = clamp((leaves - cover(dry[1])) / (cover(wet[1]) - cover(dry[1])), 0, 1)
            temperature = leafiness * wet[0] + (1 - leafiness) * dry[0]
            self.watered.append((temperature, self.heat(temperature, leaves)))

    def available(self, t, g, r):
        net = max((1 - r) * self.sun + (0.95 + 0.03 * cover(g)) * (self.sky - SIGMA * t**4), 0)
        return net * (1 - clamp((t - 273.15) * (0.0038 + 0.0074 * r) * (1 - 0.98 * g**4), 0, 0.5))

    def heat(self, temperature, leaves):
        gradient, roughness = self.slope * (temperature - self.wet[0]), 0.005 + 0.115 * leaves
        length, last = -math.inf, 0
        while gradient > 0:
            profile = math.log(200 / roughness) - psi_momentum(200 / length)
            friction = KARMAN * self.wind / (profile + psi_momentum(roughness / length))
            resistance = math.log(2 / 0.1) - psi_heat(2 / length) + psi_heat(0.1 / length)
            heat = self.capacity * gradient * KARMAN * friction / resistance
            if abs(heat - last) <= 1e-7 * heat:
                return heat
            length = -self.capacity * friction**3 * temperature / (KARMAN * GRAVITY * heat)
            last = heat
        return 0

    def evaporated(self, t, g, r, heat):
        available = self.available(t, g, r)
        share = max(available - heat, 0) / max(available, 10)
        return share * max((1 - r) * self.daily_sun - self.loss, 0) / 2.45

    def used(self, t, g, r):
        return self.evaporated(t, g, r, self.heat(t, cover(g)))

    def needed(self, g, r):
        temperature, heat = self.watered[round(cover(g) * self.STEPS)]
        return self.evaporated(temperature, g, r, heat)
