after_consonant,after_vowel,exceptions,followed_by
은,는,,커녕
이,가,,
을,를,,
과,와,,는 도 의 만 만의
으로,로,ㄹ,는 도 만 만은 의 까지 라도 서 서는 서도 서의 써 써는 부터 부터는 부터도 부터의
이나,나,,마
이랑,랑,,은 도
이든,든,,지 가
이라,라,,고 고는 고도 는 도 면 며 서 야
이란,란,,
이야,야,,말로
이다,이다,,
이다,다,,
이며,이며,,
이며,며,,
이므로,이므로,,
이지만,이지만,,
이지만,지만,,
이면,면,,서
이면,이면,,서
이었,였,,다 다가 다고 다는 다면 던 고 는데 으나 으며 으므로 지만 을 음 습니다 어요
이어,여,,서 도 야
이에요,예요,,
이고,이고,,
이거나,이거나,,
이기,이기,,에 도
입니다,입니다,,
입니까,입니까,,
인데,인데,,
인지,인지,,
임을,임을,,
의,의,,
에,에,,는 도 만 의 나 까지 다가
에서,에서,,는 도 만 의 나 부터 부터는 까지 라도 조차
에게,에게,,는 도 만 서 로 까지
한테,한테,,는 도 만 서
께,께,,는 도 서 서는 서도
도,도,,
만,만,,은 이 을 의 도 으로 으로는 으로도
까지,까지,,는 도 만 의 가 를 로
부터,부터,,는 도 의 가
보다,보다,,는 도
처럼,처럼,,
같이,같이,,
만큼,만큼,,은 의 도
마다,마다,,의
마저,마저,,도
조차,조차,,도
밖에,밖에,,는
뿐,뿐,,만 이다 입니다
들,들,,은 이 을 과 과의 도 만 의 에 에는 에도 에서 에서는 에게 에게는 께 께서 께서는 로 로부터
