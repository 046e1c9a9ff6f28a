# People
ひと person
わたし I, me
あなた you
ぼく I (said by boys and men)
かれ he
かのじょ she
だれ who
みんな everyone
おとこ man
おんな woman
こども child
おとな adult
あかちゃん baby
かぞく family
おや parent
ちち my father
はは my mother
あに my older brother
あね my older sister
おとうと younger brother
いもうと younger sister
おとうさん father
おかあさん mother
おにいさん older brother
おねえさん older sister
おじいさん grandfather
おばあさん grandmother
おじ uncle
おば aunt
いとこ cousin
むすこ son
むすめ daughter
まご grandchild
つま wife
おっと husband
ふうふ married couple
ともだち friend
なかま companion
せんせい teacher
せいと pupil
がくせい student
せんぱい senior colleague
いしゃ doctor
かしゅ singer
おきゃく guest
しゃちょう company president
にんじゃ ninja
さむらい samurai
ひめ princess
おに ogre
おばけ ghost
なまえ name

# The body
からだ body
あたま head
かお face
め eye
みみ ear
くち mouth
は tooth
のど throat
くび neck
かた shoulder
うで arm
て hand
ゆび finger
つめ fingernail
むね chest
おなか belly
へそ navel
せなか back
こし lower back
あし leg, foot
ひざ knee
ひじ elbow
ひげ beard
ほね bone
ほっぺ cheek
こえ voice
いき breath
あせ sweat
なみだ tear
はなぢ nosebleed
こころ heart, mind
ねつ fever
けが injury
びょうき illness
くすり medicine
くしゃみ sneeze
しゃっくり hiccup

# Animals
どうぶつ animal
いぬ dog
ねこ cat
うし cow
うま horse
ぶた pig
ひつじ sheep
やぎ goat
さる monkey
くま bear
しか deer
きつね fox
たぬき raccoon dog
うさぎ rabbit
ねずみ mouse
りす squirrel
とら tiger
ぞう elephant
きりん giraffe
かば hippopotamus
らくだ camel
わに crocodile
へび snake
かめ turtle
かえる frog
とり bird
にわとり chicken
ひよこ chick
あひる duck
からす crow
すずめ sparrow
はと pigeon
つる crane
ふくろう owl
さかな fish
こい carp
きんぎょ goldfish
まぐろ tuna
うなぎ eel
さめ shark
くじら whale
いるか dolphin
いか squid
たこ octopus
かに crab
えび shrimp
かい shellfish
むし insect
あり ant
か mosquito
はえ fly
せみ cicada
ほたる firefly
とんぼ dragonfly
ちょう butterfly
しっぽ tail
はね feather
りゅう dragon

# Nature
そら sky
たいよう sun
つき moon
ほし star
ちきゅう the Earth
うちゅう outer space
くも cloud
あめ rain
ゆき snow
かぜ wind
にじ rainbow
きり fog
かみなり thunder
あらし storm
たいふう typhoon
じしん earthquake
てんき weather
くうき air
ひかり light
かげ shadow
ひ fire
けむり smoke
みず water
こおり ice
うみ sea
なみ wave
しま island
すな sand
いし stone
いわ rock
つち soil
どろ mud
やま mountain
おか hill
さか slope
たに valley
かわ river
たき waterfall
いけ pond
ぬま swamp
みずうみ lake
おんせん hot spring
もり forest
はたけ field
き tree
えだ branch
はっぱ leaf
たね seed
くさ grass
こけ moss
たけ bamboo
まつ pine
はな flower
さくら cherry blossom
うめ plum
きく chrysanthemum
ばら rose
ゆり lily
ひまわり sunflower
たんぽぽ dandelion
もみじ autumn leaves
みかづき crescent moon
けしき scenery
せかい world
あな hole

# Food
ごはん rice, a meal
こめ uncooked rice
すし sushi
さしみ sliced raw fish
てんぷら tempura
うどん thick noodles
そば buckwheat noodles
すきやき beef hot pot
おにぎり rice ball
もち rice cake
せんべい rice cracker
だんご sweet dumpling
ぎょうざ fried dumpling
べんとう boxed lunch
みそ miso
とうふ tofu
なっとう fermented soybeans
のり seaweed
わさび wasabi
しお salt
さとう sugar
しょうゆ soy sauce
こしょう pepper
あぶら oil
にく meat
たまご egg
やさい vegetable
まめ bean
いも potato
なす eggplant
ねぎ green onion
たまねぎ onion
にんじん carrot
だいこん white radish
きゅうり cucumber
かぼちゃ pumpkin
きのこ mushroom
くだもの fruit
りんご apple
みかん mandarin orange
いちご strawberry
ぶどう grape
もも peach
なし pear
かき persimmon
すいか watermelon
くり chestnut
おかし sweets
おやつ snack
おちゃ tea
まっちゃ powdered green tea
こうちゃ black tea
ぎゅうにゅう milk
さけ rice wine
おゆ hot water
りょうり cooking
しょくじ meal
あじ flavor

# Things
いえ house
へや room
まど window
かべ wall
ゆか floor
やね roof
にわ garden
かいだん stairs
だいどころ kitchen
ふろ bath
たたみ straw mat
ふとん futon
まくら pillow
いす chair
つくえ desk
たな shelf
はこ box
かぎ key
かさ umbrella
かばん bag
さいふ wallet
おかね money
とけい clock
めがね glasses
かがみ mirror
せっけん soap
さら plate
はし chopsticks
ちゃわん rice bowl
なべ pot
やかん kettle
はさみ scissors
いと thread
ひも string
ぬの cloth
ふく clothes
きもの kimono
ゆかた summer kimono
ぼうし hat
くつ shoes
くつした socks
てぶくろ gloves
ゆびわ ring
ほん book
えほん picture book
まんが comics
ざっし magazine
しんぶん newspaper
じしょ dictionary
ちず map
かみ paper
おりがみ origami
えんぴつ pencil
ふで writing brush
てがみ letter
はがき postcard
きって postage stamp
きっぷ ticket
え picture
しゃしん photograph
でんわ telephone
でんき electricity
きかい machine
おもちゃ toy
にんぎょう doll
たいこ drum
ふえ flute
すず small bell
かたな sword
はた flag
にもつ luggage
おみやげ souvenir
ごみ trash
かんづめ canned food
ろうそく candle

# Places
くに country
にほん Japan
とうきょう Tokyo
きょうと Kyoto
おおさか Osaka
まち town
むら village
いなか countryside
みち road
えき station
みせ shop
ほんや bookshop
いちば market
てら temple
じんじゃ shrine
しろ castle
こうえん park
がっこう school
だいがく university
きょうしつ classroom
としょかん library
びょういん hospital
びよういん beauty salon
かいしゃ company
ぎんこう bank
くうこう airport
みなと harbor
いりぐち entrance
でぐち exit
くるま car
でんしゃ train
ちかてつ subway
じてんしゃ bicycle
ふね boat
ひこうき airplane
ここ here
そこ there
あそこ over there
どこ where
うえ above
した below
なか inside
そと outside
まえ front
うしろ behind
よこ side
となり next door
みぎ right
ひだり left
きた north
みなみ south
ひがし east
にし west
まっすぐ straight ahead

# Time and number
いま now
とき time
じかん hour, time
あさ morning
ひる noon
ゆうがた evening
よる night
けさ this morning
こんや tonight
ごぜん before noon
ごご afternoon
きょう today
あした tomorrow
きのう yesterday
あさって the day after tomorrow
まいにち every day
しゅうまつ weekend
ことし this year
きょねん last year
らいねん next year
むかし long ago
みらい future
いつ when
つぎ next
はる spring
なつ summer
あき autumn
ふゆ winter
きせつ season
たんじょうび birthday
いち one
に two
さん three
よん four
ご five
ろく six
なな seven
はち eight
きゅう nine
じゅう ten
ひゃく hundred
さんびゃく three hundred
ろっぴゃく six hundred
せん thousand
ひとつ one thing
ふたつ two things
みっつ three things
ひとり one person
はんぶん half
ぜんぶ all
かず number

# Life
あい love
ゆめ dream
いのち life
ちから strength
へいわ peace
きもち feeling
えがお smiling face
うそ lie
ひみつ secret
やくそく promise
ことば word
もじ written character
ひらがな hiragana
かんじ kanji
にほんご Japanese
えいご English
いみ meaning
はなし story
しつもん question
こたえ answer
へんじ reply
なぞ riddle
おと sound
うた song
おんがく music
えいが movie
まつり festival
はなび fireworks
すもう sumo
じゅうどう judo
やきゅう baseball
さんぽ a walk
たび journey
りょこう trip
かいもの shopping
しごと work
やすみ rest, holiday
べんきょう study
しゅくだい homework
れんしゅう practice
じゅぎょう lesson
はっぴょう presentation
しゅみ hobby
そうじ cleaning
せんたく laundry
けっこん marriage
しゅっぱつ departure
しんぱい worry
しっぱい failure
いろ color
かたち shape
まる circle

# Describing
あか red
あお blue
くろ black
みどり green
きいろ yellow
ちゃいろ brown
むらさき purple
あかい red
あおい blue
しろい white
くろい black
いい good
わるい bad
おおきい big
ちいさい small
たかい tall, expensive
ひくい low
やすい cheap
ながい long
みじかい short
ひろい wide
せまい narrow
ふかい deep
あさい shallow
ほそい thin
ふとい thick
おもい heavy
かるい lightweight
かたい hard
はやい fast, early
おそい slow, late
ちかい near
とおい far
あつい hot
さむい cold
あたたかい warm
すずしい cool
つめたい cold to the touch
あかるい bright
くらい dark
あたらしい new
ふるい old
わかい young
つよい strong
よわい weak
おいしい delicious
あまい sweet
からい spicy
にがい bitter
すっぱい sour
いたい painful
ねむい sleepy
こわい scary
うれしい glad
かなしい sad
さびしい lonely
たのしい fun
おもしろい interesting
かわいい cute
やさしい kind
むずかしい difficult
いそがしい busy
あぶない dangerous
うるさい noisy
すごい amazing
ほしい wanted
きれい pretty, clean
しずか quiet
げんき healthy, lively
すき liked
きらい disliked
じょうず skillful
へた unskillful
へん strange
べんり convenient
ゆうめい famous
かんぺき perfect
おなじ same
すこし a little
ちょっと a bit
たくさん many
いっぱい full
もっと more
とても very
ゆっくり slowly
いっしょ together
いつも always
ぜんぜん not at all
たぶん probably
ぴかぴか sparkling
ぴったり just right
ぺこぺこ very hungry
ぺらぺら fluent
ぽかぽか pleasantly warm
ぷかぷか bobbing along
ぱちぱち clapping
どきどき heart pounding
わくわく excited
にこにこ smiling
これ this
それ that
あれ that over there
どれ which
なに what
なぜ why
いくら how much

# Doing
あう to meet
いう to say
いく to go
くる to come
する to do
いる to be (of living things)
ある to be (of objects)
なる to become
みる to see
かく to write
よむ to read
はなす to speak
たべる to eat
のむ to drink
かう to buy
うる to sell
はらう to pay
ねる to sleep
おきる to get up
たつ to stand
すわる to sit
あるく to walk
はしる to run
およぐ to swim
とぶ to fly
のる to ride
のぼる to climb
はいる to enter
でる to go out
あける to open
しめる to close
おす to push
ひく to pull
もつ to hold
とる to take
おく to put
きる to cut
ぬぐ to take off
ぬる to paint
あらう to wash
つくる to make
つかう to use
あそぶ to play
うたう to sing
おどる to dance
わらう to laugh
なく to cry
よぶ to call
おもう to think
しる to know
わかる to understand
ならう to learn
おしえる to teach
おぼえる to memorize
わすれる to forget
えらぶ to choose
さがす to look for
かす to lend
すむ to live somewhere
はたらく to work
いそぐ to hurry
はじめる to begin
つづく to continue
おわる to end
きづく to notice
ちぢむ to shrink
へる to decrease
ふえる to increase

# Phrases
はい yes
いいえ no
おはよう good morning
こんにちは hello
こんばんは good evening
おやすみ good night
さようなら goodbye
またね see you
ありがとう thank you
すみません excuse me
ごめんなさい I'm sorry
どうぞ here you are
ください please give me
はじめまして nice to meet you
おめでとう congratulations
いただきます thanks, before a meal
ごちそうさま thanks, after a meal
いってきます I'm off
ただいま I'm home
おかえり welcome home
もしもし hello, on the phone
かんぱい cheers
がんばって do your best
だいじょうぶ all right
きをつけて take care
ほんをよむ to read a book
えをかく to draw a picture
てをあらう to wash one's hands
みずをのむ to drink water
うたをうたう to sing a song
