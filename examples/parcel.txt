# A made-up tool that shows each part of the format.
command parcel: Send and track parcels.
  about: Parcel books deliveries with your carriers, prints their labels and follows
    | them to the door.
  option -v --verbose inherited repeatable: Say more about each step.
  option -q --quiet inherited: Print nothing but errors.
  option --version: Print the version and exit.
  option --debug-http inherited hidden
  exclusive --verbose --quiet
  example Show the version: parcel --version

  command send: Book a delivery.
    argument FILE file repeatable: The packing lists, one for each parcel.
    option -t --to ADDRESS required: Who gets the parcels.
    option --air: Send by air.
    option --sea: Send by sea, which takes weeks.
    option --battery: Declare a lithium battery, which airlines won't carry.
    option --depot NAME: Hold the parcels at a depot.
    option --size SIZE=small|medium|large: The box to use.
    one-of --air --sea
    exclusive --air --battery
    example Send two parcels by air: parcel send --to 'Ann Lee, 4 Mill Lane, Leeds' --air
      | --size small books.txt games.txt
    example: parcel send -t bob --sea --battery laptop.txt

  command track: Show where parcels are.
    about: With no ID, this shows every parcel that hasn't arrived.
    argument ID optional repeatable: A tracking number.
    option --json: Print JSON.
    option -w --watch: Keep the screen up to date.
    option --since DATE: Show only the events after this date.
    option --last: Show only the latest event.
    exclusive --json --watch
    exclusive --watch --since
    exclusive --since --last
    example Follow one parcel: parcel track -w AB123

  group carrier: Manage your accounts with carriers.
    option --config FILE file: Where the accounts are kept.

    command add: Add an account.
      argument NAME: What to call it.
      argument URL optional: The carrier's address, if it isn't a well-known one.
      example: parcel carrier add post --config work.conf

    command remove: Forget an account.
      argument NAME
