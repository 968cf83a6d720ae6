"""Makes up an entry list."""
import itertools
import random

FIRST = """Anna Åsa Björn Cecilia Elin Emma Erik Frida Göran Hanna Ida Jenny Johan Karin Lars Linnéa
Malin Maja Nils Petra Sara Sofia Tove Ulrika Ylva""".split()
LAST = """Andersson Berg Björk Dahl Ek Eriksson Falk Forsberg Hedlund Holm Karlsson Lind Lindström
Lund Nilsson Norén Nyström Persson Sandberg Sjöberg Ström Svensson Wallin Åberg Öberg""".split()
DOGS = """Alva Bamse Blixten Bosse Busa Chili Doris Elsa Fenix Flinga Freja Hajen Ior Kanel Kex
Lakrits Loke Molly Myra Nova Pixel Raket Ronja Saga Sigge Smulan Storm Tindra Tuva Vilda Yra
Zack""".split()
HEIGHTS = ["XS", "S", "M", "L", "XL"]


def entry_list(handler_count, ring_count, courses):
    """Every dog runs each of the courses at its own level. Half the handlers have several dogs."""
    chance = random.Random(1)
    names = [f"{first} {last}" for first, last in itertools.product(FIRST, LAST)]
    dogs = []
    for handler in chance.sample(names, handler_count):
        for dog in chance.sample(DOGS, chance.choice([1, 1, 1, 2, 2, 3])):
            height = chance.choices(HEIGHTS, [1, 2, 2, 3, 2])[0]
            dogs.append((chance.randint(1, 3), height, handler, dog))
    chance.shuffle(dogs)
    dogs.sort(key=lambda dog: HEIGHTS.index(dog[1]))

    lines = ["ring,class,height,number,handler,dog"]
    for index, (course, level) in enumerate(itertools.product(courses, [1, 2, 3])):
        for number, (dog_level, height, handler, dog) in enumerate(dogs, 1):
            if dog_level == level:
                ring = index % ring_count + 1
                lines.append(f"{ring},{course} {level},{height},{number},{handler},{dog}")
    return "\n".join(lines) + "\n"
