Classic Banana Bread
Margit
2 cups flour
3 bananas
1 cup sugar
1/2 cup butter
2 eggs
1 tsp baking soda
1/2 tsp salt

Weekday Loaf
Tomas
2 cups flour
3 bananas
3/4 cup brown sugar
1/2 cup butter
2 eggs
1 tsp baking soda
1/2 tsp salt

Breakfast Slice
Ines
2 cups flour
3 bananas
1/3 cup sugar
1/2 cup butter
2 eggs
1 tsp baking soda
1/2 tsp salt

Sour Cream Loaf
Dolores
2 cups flour
3 bananas
1 cup sugar
1/2 cup butter
2 eggs
1/2 cup sour cream
1 tsp baking soda
1/2 tsp salt

Five-Banana Bread
Kofi
2 cups flour
5 bananas
1/2 cup brown sugar
1/2 cup butter
2 eggs
1 tsp baking soda
1/2 tsp salt

“No Sugar” Honey Loaf
Wren
2 cups flour
4 bananas
3/4 cup honey
1/2 cup butter
2 eggs
1 tsp baking soda
1/2 tsp salt

Honey Whole Wheat
Priya
2 cups whole wheat flour
3 bananas
1/3 cup honey
1/3 cup olive oil
2 eggs
1 tsp baking soda
1/2 tsp salt

Diner Banana Bread
Hank
2 cups flour
3 bananas
1 1/2 cups sugar
3/4 cup oil
2 eggs
1/4 cup buttermilk
1 tsp baking soda
1/2 tsp salt

Walnut Loaf
Ruth
2 cups flour
3 bananas
3/4 cup sugar
1/2 cup butter
2 eggs
1 cup walnuts
1 tsp baking soda
1/2 tsp salt

Chocolate Chip Loaf
Mateo
2 cups flour
3 bananas
1 cup sugar
1/2 cup butter
2 eggs
3/4 cup chocolate chips
1 tsp baking soda
1/2 tsp salt

Double Chocolate
Yuki
1 1/2 cups flour
3 bananas
3/4 cup brown sugar
1/2 cup butter
1 egg
1/2 cup cocoa
1/2 cup chocolate chips
1 tsp baking soda
1/2 tsp salt

Applesauce Loaf
Bea
2 cups flour
3 bananas
1/2 cup brown sugar
1/2 cup applesauce
2 eggs
1 tsp baking soda
1/2 tsp salt

Thrifty Tea Bread
Edith
2 cups flour
2 bananas
1/2 cup sugar
1/4 cup margarine
1 egg
2 tbsp milk
1 tsp baking soda
1/2 tsp salt

Maple Oat Loaf
Luc
1 1/2 cups flour
1 cup oats
3 bananas
1/3 cup maple syrup
1/4 cup oil
2 eggs
1/2 cup yogurt
1 tsp baking soda
1/2 tsp salt

Sticky Date Loaf
Samira
2 cups flour
4 bananas
1 1/2 cups dates
1/3 cup butter
2 eggs
1/4 cup brewed coffee
1 tsp baking soda
1/2 tsp salt

Vegan Banana Bread
Noor
2 cups flour
3 bananas
2/3 cup brown sugar
1/3 cup oil
2 tbsp oat milk
1 tsp baking soda
1/2 tsp salt

Toddler Loaf
Anders
2 cups whole wheat flour
4 bananas
1/4 cup butter
2 eggs
1 tsp baking soda
1/2 tsp salt

Greek Yogurt Loaf
Eleni
2 cups flour
4 bananas
1/4 cup honey
2 tbsp olive oil
2 eggs
1/2 cup Greek yogurt
1 tsp baking soda
1/2 tsp salt

Banana Pound Cake
Odessa
2 cups flour
2 bananas
1 1/4 cups sugar
1 cup butter
2 eggs
1 tsp baking soda
1/2 tsp salt

Church Supper Bread
Walt
2 cups flour
2 bananas
1 cup sugar
1/2 cup shortening
2 eggs
1 tsp baking soda
1/2 tsp salt

Hummingbird Loaf
June
2 cups flour
3 bananas
1 1/4 cups sugar
2/3 cup oil
2 eggs
3/4 cup pineapple
1/2 cup pecans
1 tsp baking soda
1/2 tsp salt

Peanut Butter Loaf
Dev
2 cups flour
3 bananas
1/2 cup brown sugar
1/2 cup peanut butter
1/4 cup butter
1 egg
1 tsp baking soda
1/2 tsp salt

Buttermilk Loaf
Clara
2 cups flour
3 bananas
3/4 cup sugar
1/2 cup butter
2 eggs
1/3 cup buttermilk
1 tsp baking soda
1/2 tsp salt

Coconut Rum Bread
Marlon
2 cups flour
3 bananas
1/2 cup sugar
1/2 cup coconut oil
2 eggs
1 cup shredded coconut
1/4 cup rum
1 tsp baking soda
1/2 tsp salt

Jaggery Loaf
Meera
2 cups whole wheat flour
3 bananas
1/2 cup jaggery
1/3 cup ghee
1/2 cup yogurt
1 tsp baking soda
1/2 tsp salt

Nonna’s By-Eye Bread
Lucia
2 cups flour
3 bananas
2 tbsp sugar
a generous drizzle of honey
1/2 cup olive oil
2 eggs
1 tsp baking soda
1/2 tsp salt
