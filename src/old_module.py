"""Answers old_module.stet's port, by translating to and from the hospital's module."""
import night_rota

from stet import Slot, Timing


def rooms_hearing(floor, noises):
    plan = night_rota.FloorPlan((link.from_, link.to, link.loss_db) for link in floor.links)
    positions = {room: position for position, room in enumerate(floor.rooms)}
    known = set(floor.rooms)
    known.update(place for link in floor.links for place in (link.from_, link.to))
    known.update(place for noise in noises for place in noise.places)

    def rooms(noise):
        places = set(plan.places_hearing(noise.places, noise.decibels, floor.threshold_db))
        # Halls are dropped below, and a misnamed room mustn't go with them.
        if not places <= known:
            raise ValueError(f"the ward has no place named {min(map(repr, places - known))}")
        return sorted(positions[place] for place in places if place in positions)

    return [rooms(noise) for noise in noises]


def old_chore(chore):
    match chore.timing:
        case Timing.fixed(start):
            timing = {"fixed": True, "earliest": start, "latest": start}
        case Timing.window(window):
            timing = {"fixed": False, "earliest": window.from_, "latest": window.to - chore.minutes}
    return {"name": chore.name, "minutes": chore.minutes, "skill": chore.skill, **timing}


def old_worker(worker):
    return {"skills": worker.skills, "away": [(span.from_, span.to) for span in worker.away]}


def earliest_plan(chores, workers):
    try:
        rota = night_rota.earliest_rota(list(map(old_chore, chores)), list(map(old_worker, workers)))
    except night_rota.NoTimeForChore:
        return None
    return [Slot(start, worker) for start, worker in rota]
