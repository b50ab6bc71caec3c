"""Makes large ward files. They all have the same night."""
import random

NIGHT_BEGINS, NIGHT_MINUTES = 21 * 60, 600


def clock(minute):
    return "%02d:%02d" % divmod((NIGHT_BEGINS + minute) % 1440, 60)


def minute(time):
    return (int(time[:2]) * 60 + int(time[3:]) - NIGHT_BEGINS) % 1440


def minutes(period):
    return range(*map(minute, period.split("-")))


def make_worker(number, first_break):
    """Each has two breaks and two skills, and every third one comes late and leaves early."""
    margin = 45 if number % 3 == 0 else 0
    return {
        "name": f"Worker {number}", "skills": ["first aid", f"skill {number % 2}"],
        "shift": f"{clock(margin)}-{clock(NIGHT_MINUTES - margin)}",
        "breaks": [f"{clock(at)}-{clock(at + 30)}" for at in (first_break, first_break - 150)],
    }


def make_ward(halls):
    """A row of halls. Each has four rooms and ten chores, and there's a worker for every two."""
    rng = random.Random(1)
    links = [{"between": [f"Hall {h - 1}", f"Hall {h}"], "loss_db": 10} for h in range(1, halls)]
    links += [{"between": [f"Hall {r // 4}", f"Room {r}"], "loss_db": 20} for r in range(4 * halls)]
    workers = [make_worker(w, first_break=rng.randrange(200, 400)) for w in range(halls // 2)]
    chores = []
    for c in range(10 * halls):
        opens = rng.randrange(400)
        closes = min(opens + rng.randrange(120, 500), NIGHT_MINUTES)
        chores.append({
            "name": f"Chore {c}", "at": [f"Hall {c % halls}"], "decibels": rng.choice([55, 60, 65, 70]),
            "minutes": rng.randrange(5, 20), "skill": f"skill {rng.randrange(2)}",
            **({"fixed": clock(opens)} if c % 23 == 0 else {"window": f"{clock(opens)}-{clock(closes)}"}),
        })
    return {
        "night": f"{clock(0)}-{clock(NIGHT_MINUTES)}", "rooms": [f"Room {r}" for r in range(4 * halls)],
        "places": [f"Hall {h}" for h in range(halls)], "links": links, "workers": workers, "chores": chores,
    }


def make_tied_ward(halls):
    """In each hall, pairs of chores whose windows open near one another are 20 to 45 minutes apart."""
    ward = make_ward(halls)
    for hall in range(halls):
        movable = [chore for chore in ward["chores"][hall::halls] if "window" in chore]
        movable.sort(key=lambda chore: minutes(chore["window"]).start)
        for first, then in zip(movable[::2], movable[1::2]):
            if minutes(then["window"]).start + 45 < minutes(first["window"]).stop:
                then["after"] = [{"chore": first["name"], "at_least": 20, "at_most": 45}]
    return ward


def make_open_ward(chores, rooms, workers):
    """The chores are all in one hall, and each has to be done within 280 minutes."""
    rng = random.Random(1)
    names = [f"Room {r}" for r in range(rooms)]
    return {
        "night": f"{clock(0)}-{clock(NIGHT_MINUTES)}", "rooms": names, "places": ["Hall"],
        "links": [{"between": ["Hall", room], "loss_db": 5} for room in names],
        "workers": [{"name": f"Worker {w}"} for w in range(workers)],
        "chores": [
            {"name": f"Chore {c}", "at": ["Hall"], "decibels": 60, "minutes": rng.randint(5, 15),
             "window": f"{clock(opens)}-{clock(opens + 280)}"}
            for c, opens in enumerate(rng.choices(range(200), k=chores))
        ],
    }
