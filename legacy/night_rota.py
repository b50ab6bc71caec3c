"""The night rota: which rooms hear a chore, and the earliest that each chore can start.

This stands in for the hospital's own module, which didn't come with the spec (see NOTES.md).
It knows nothing of the command that calls it.
"""
import heapq


class FloorPlan:
    """Places, and how many decibels a sound loses on its way between neighboring ones."""

    def __init__(self, links):
        self.neighbors = {}
        for one, other, loss in links:
            self.neighbors.setdefault(one, []).append((other, loss))
            self.neighbors.setdefault(other, []).append((one, loss))

    def places_hearing(self, sources, decibels, threshold):
        """Returns the places where a sound from any of the sources is at least the threshold."""
        heard = set()
        frontier = [(0, place) for place in sorted(sources)]
        while frontier:
            lost, place = heapq.heappop(frontier)
            if decibels - lost < threshold:
                break
            if place not in heard:
                heard.add(place)
                for neighbor, loss in self.neighbors.get(place, []):
                    heapq.heappush(frontier, (lost + loss, neighbor))
        return heard


class NoTimeForChore(Exception):
    pass


def first_gap(busy, chore):
    """Returns the chore's first start that avoids the busy periods, or None."""
    start = chore["earliest"]
    for begins, ends in sorted(busy):
        if begins < start + chore["minutes"] and start < ends:
            start = ends
    return start if start <= chore["latest"] else None


def earliest_rota(chores, staff):
    """Starts each chore as soon as its window and a free worker allow.

    Fixed chores are booked first, and then the others by their latest start. Times are minutes
    since the night began. Returns (start, index in staff) for each chore, in the order given.
    """
    busy = [list(worker["away"]) for worker in staff]
    rota = [None] * len(chores)
    for index in sorted(range(len(chores)), key=lambda i: (not chores[i]["fixed"], chores[i]["latest"])):
        chore = chores[index]
        offers = []
        for number, worker in enumerate(staff):
            if chore["skill"] is None or chore["skill"] in worker["skills"]:
                start = first_gap(busy[number], chore)
                if start is not None:
                    offers.append((start, number))
        if not offers:
            raise NoTimeForChore(chore["name"])
        start, number = rota[index] = min(offers)
        busy[number].append((start, start + chore["minutes"]))
    return rota
