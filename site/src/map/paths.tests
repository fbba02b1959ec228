import ../grid/pictures { region_of }

expect fill(region_of(["##.#", "##..", "#..."])) == "M0 0H6V6H0ZM9 0H12V3H9ZM0 6H3V9H0Z"
expect fill(region_of(["..."])) == ""
